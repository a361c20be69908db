# Notes

## Open questions about the spec
- **Should every check ask the feeder?** One that's refused for its scan, as not loaded, or for a slot that the job doesn't use never asks. So a feeder that was moved to that slot leaves its own released, until some check does hear from it. Asking anyway would notice sooner, but each such refusal could then take 5 seconds.

## Rules that must always hold
1. A slot is never released unless the feeder, the slot it sits in and the reel's part all match the setup sheet for that slot.
2. A part is acceptable exactly when it's the slot's part or one of that slot's alternates.
3. A load or a splice is never accepted unless the new reel holds an acceptable part, and more than none of it.
4. A label with a wrong check digit is never believed.
5. Every slot starts blocked, and a check that fails for any reason leaves its slot blocked and the others as they were. Rule 10 is the only exception.
6. Nothing but the package can make a release.
7. A scan counts for one check only. If it was waiting when one of a job's checks ran, it never passes a later one. And while the last reel is on a tape, its scan never passes the next reel, however late it comes, unless that's a new load of the same slot.
8. A scan that's more than 60 seconds old never releases a slot.
9. No reel id is ever on two tapes of a job.
10. No slot stays released once its feeder has answered a check of another slot.

## Other rules
- After a check that couldn't read the scans, the next one is refused as if nothing had been scanned, since its scan can't be told from one that was left behind. The operator scans once more. The same goes for the first check after another folder has taken the drop folder's place, as when a share is mounted again.
- Of several scans that wait for one check, all have to be the same label. If one of them is too old, that's the reason given, whatever the labels say, and the feeder isn't asked.
- In a sheet, a slot may be written as `5.0`, but not as `5.000`, which may mean five thousand. Below the headings, a row whose cells are all empty is skipped.
- A well-formed reply that arrives just as the check times out or is canceled doesn't pass it, but still blocks the slot whose feeder it names.
- A slot that the job doesn't use is always blocked.
- A reel is known by the id on its label, whatever its part. It can't be spliced onto a tape that already has it. Being on another slot's tape is the last reason for a refusal, so the feeder is still asked.
