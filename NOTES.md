# Notes

## Open questions about the spec
- **What do the line's labels, protocol and setup sheets look like?** The spec gives none of them, so they were invented here. README.md describes each.
- **Is one check digit a must?** A single decimal digit can't catch every misread letter, so a label ends in a pair, as an IBAN has. It's refused if either is wrong.
- **May an empty reel be loaded?** The spec asks for a positive quantity only of a splice, so a first reel whose label says 0 is accepted.
- **Should a scan expire?** A scan doesn't name its slot, and waits for the next check however long that takes. So a reel that's scanned and then put aside passes for the next one loaded, unless that's scanned too. Likewise, a scan whose file only appears after its own check has run is taken for the next check's.

## Rules that must always hold
1. A slot is never released unless the feeder, the slot it sits in and the reel's part all match the setup sheet for that slot.
2. A part is acceptable exactly when it's the slot's part or one of that slot's alternates.
3. A splice is never accepted unless the new reel holds an acceptable part, and more than none of it.
4. A label with a wrong check digit is never believed.
5. Every slot starts blocked, and a check that fails for any reason leaves its slot blocked and the others as they were.
6. Nothing but the package can make a release.
7. A scan counts for one check only, so the last reel's scan never passes the next reel.

## Other rules
- After a check that couldn't read the scans, the next one is refused as if nothing had been scanned, since its scan can't be told from one that was left behind. The operator scans once more. The same goes for the first check after another folder has taken the drop folder's place, as when a share is mounted again.
- Of several scans that wait for one check, all have to be the same label.
- In a sheet, a slot may be written as `5.0`, but not as `5.000`, which may mean five thousand. A row whose cells are all empty is skipped.
- A slot that the job doesn't use is always blocked.
- A reel is known by the id on its label, and can't be spliced onto a tape that already has it. The same id in two slots isn't noticed.
