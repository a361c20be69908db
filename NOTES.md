# Notes

## Rules that must always hold
1. A slot is never released unless the feeder, the slot it sits in and the reel's part all match the setup for that slot. The setup is the sheet that's in use, with the approvals and withdrawals since it came into use, and no earlier ones.
2. A part is acceptable exactly when it's the slot's part or one of that slot's alternates.
3. No load or splice accepts an empty reel or an unacceptable part, and no tape holds one, even after a changeover or a withdrawal. A withdrawn part stays unacceptable in its slot until an approval or a new sheet allows it again.
4. A label with a wrong check digit is never believed.
5. Every slot starts blocked, and a check that fails for any reason leaves its slot blocked and the others as they were. Rule 9 is the only exception.
6. Nothing but the package can make a release.
7. A scan counts for one check only, and never once it's over 60 seconds old, however it's linked or renamed. If it was waiting when one of a job's checks ran, it never passes a later one, whatever calls come between. While the last reel is on a tape, its scan never passes the next reel, however late it comes, unless that's a new load of the same slot. This rule holds within the limits that README.md gives for scans.
8. No reel id is ever on two tapes of a job.
9. No slot stays released or waiting once its feeder has answered for another slot, within the host's 5 seconds, in a check, a roll call or a changeover.
10. Only a roll call or a changeover releases a slot without a fresh scan. After either, a slot is released only if its own feeder answered from that slot during it, its last load or splice was accepted, and its tape has been kept since.
11. An approval or a withdrawal never releases a blocked slot, and never changes another slot. One that's refused changes nothing.
12. Each line below an accepted sheet's headings is blank, or is one of the job's slots.

## Other rules
- After a check that couldn't read the scans, the next one is refused as if nothing had been scanned, since its scan can't be told from one that was left behind. The operator scans once more. The same goes for the first check after a folder with another device or inode has taken the drop folder's place, as when a share is mounted again, or the folder is moved aside for a copy.
- A file that changes or is replaced while a check reads it gets the check refused, as one that can't be read.
- If a new file goes away between being listed and being looked up, that check and the next are refused as not scanned, since it may be back under another name. At the folder's opening, that costs the first check.
- A scan with no line ending is looked at again by the next check. If it's finished by then, renaming or removing it afterward costs no extra scan.
- Of several scans that wait for one check, all have to be the same label. If one of them is too old, that's the reason given, whatever the labels say, and the feeder isn't asked.
- In a sheet, a slot may be written as `5.0`, but not as `5.000`, which may mean five thousand. A carriage return by itself counts as a line break. Below the headings, a row whose cells are all empty is skipped, however many it has. Above them, only an empty line is. A cell that holds a space isn't empty. Every other row needs one cell for each heading.
- A slot that the job doesn't use is always blocked.
- A reel is known by the id on its label, whatever its part. Being on another slot's tape is the last reason for a refusal, so the feeder is still asked.
- In a roll call's count of three unanswered slots in a row, a slot with no tape is passed over, and any answer starts the count again, even one that the slot is empty.
- When a roll call says that a slot's feeder answered for another slot, it names the slot that the host was asked about, whichever one the feeder said it was in.
