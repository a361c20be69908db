# Notes

## Open questions about the spec
Should rule 16 cover a scan that its check can't see? One that's moved out of sight before its check, and back afterward, looks just like a scan that's written under a temporary name. One that's put under a used name could be noticed, but only by looking up every old file at every check, which takes about seven times as long in a large folder. For now either can pass a later check within its minute, once it gets a new name, and README.md gives that limit.

## Rules that must always hold
1. A slot is never released unless the feeder, the slot it sits in and the reel's part all match the setup sheet for that slot. After a changeover, that's the new sheet. It includes the approvals and withdrawals since the sheet came into use, and no earlier ones.
2. A part is acceptable exactly when it's the slot's part or one of that slot's alternates.
3. A load or a splice is never accepted unless the new reel holds an acceptable part, and more than none of it.
4. A label with a wrong check digit is never believed.
5. Every slot starts blocked, and a check that fails for any reason leaves its slot blocked and the others as they were. Rule 10 is the only exception.
6. Nothing but the package can make a release.
7. A scan counts for one check only. If it was waiting when one of a job's checks ran, it never passes a later one. And while the last reel is on a tape, its scan never passes the next reel, however late it comes, unless that's a new load of the same slot. A roll call, a changeover, a preview, an approval or a withdrawal isn't a check, and reads no scans, so this carries on across them.
8. A scan that's more than 60 seconds old never passes a load or a splice. Only a roll call or a changeover releases a slot without a fresh scan.
9. No reel id is ever on two tapes of a job.
10. No slot stays released or waiting once its feeder has answered for another slot, in a check, a roll call or a changeover. The station doesn't listen on after the host's 5 seconds, so a later reply shows nothing about any feeder.
11. After a roll call or a changeover, a slot is released only if its own feeder answered from that slot during it, its last load or splice was accepted, and its tape has been kept since.
12. No tape holds a part that the setup doesn't accept for that slot, even after a changeover or a withdrawal.
13. Once a part is withdrawn from a slot, no load or splice accepts it there, until an approval or a new sheet allows it again.
14. An approval or a withdrawal never releases a blocked slot, and never changes another slot. One that's refused changes nothing.
15. Each line below an accepted sheet's headings is blank, or is one of the job's slots.
16. No link or rename lets a scan pass a later check, or pass once it's over 60 seconds old.

Rules 7, 8 and 16 hold within the limits that README.md gives for the drop folder: it's opened again after it's remade or restored, no other station uses it, nobody copies or touches a scan, and a scan is there under a new name for its check.

## Other rules
- After a check that couldn't read the scans, the next one is refused as if nothing had been scanned, since its scan can't be told from one that was left behind. The operator scans once more. The same goes for the first check after a folder with another device or inode has taken the drop folder's place, as when a share is mounted again, or the folder is moved aside for a copy. One that's deleted and made again may go unnoticed, so whoever remakes or restores it has to open it again.
- A file that changes or is replaced while a check reads it gets the check refused, as one that can't be read.
- If a new file goes away between being listed and being looked up, that check and the next are refused as not scanned, since it may be back under another name. At the folder's opening, that costs the first check.
- A scan with no line ending is looked at again by the next check. If it's finished by then, renaming or removing it afterward costs no extra scan.
- Of several scans that wait for one check, all have to be the same label. If one of them is too old, that's the reason given, whatever the labels say, and the feeder isn't asked.
- In a sheet, a slot may be written as `5.0`, but not as `5.000`, which may mean five thousand. A carriage return by itself counts as a line break. Below the headings, a row whose cells are all empty is skipped, however many it has. Every other row needs one cell for each heading.
- A well-formed reply that arrives just as the check times out or is canceled doesn't pass it, but still blocks the slot whose feeder it names. So does one in a roll call, where the slot that was asked about is unanswered and keeps its tape, whatever that reply says.
- A slot that the job doesn't use is always blocked.
- A reel is known by the id on its label, whatever its part. It can't be spliced onto a tape that already has it. Being on another slot's tape is the last reason for a refusal, so the feeder is still asked.
- In a roll call's count of three unanswered slots in a row, a slot with no tape is passed over, and any answer starts the count again, even one that the slot is empty.
- When a roll call says that a slot's feeder answered for another slot, it names the slot that the host was asked about, whichever one the feeder said it was in.
