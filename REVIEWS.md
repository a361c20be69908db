# Reviews
Each describes the package as it was at its commit. The five bugs below have since been fixed, or stated as limits in README.md.

## 2027-01-07, at d9b0037
I ran the built demo station against a real socket and folder. I tried odd file names, links, pipes, half-written scans and extreme dates; silent, late and garbled hosts; odd sheets and commands; and 2,000 slots, which load in 2 s. Over 30,000 random loads, splices, unloads, roll calls, changeovers, approvals and withdrawals, it agreed with a separate model on the blocked slots and the alternates. A new importer with its own scanner and host can be released, and README.md's sample test passes in one. I found nothing wrong in approvals or withdrawals.

### Bugs
The first two use this sheet, and a host with F-1 in slot 1 and F-2 in slot 2.

```
slot,feeder,part,alternates
1,F-1,R10K,R10K-B
2,F-2,R10K,R10K-B;R10K-B
3,F-3,C100N,C100N
```

**1. An old or used scan releases a slot when it's reached through a symbolic link.**
- Input: before the station starts, `echo 'R10K;A1;5000;84' > scans/1.label`, and date that file an hour back. Start the station, run `ln -s 1.label scans/2.label`, and type `load 1`.
- Right answer: the slot stays blocked. A scan is good for 60 seconds from when its file was written (README.md, and rule 8 in NOTES.md), and one that was there at the start doesn't count. A hard link to that file is refused, and so is a `cp -p` of it.
- It did: `slot 1 released: R10K from A1 on F-1`.
- It also breaks rule 7. Scan into 1.label, and have `load 1` use it up and be refused, with slot 1 empty. Then `ln -s 1.label scans/latest.label`, and `load 2` answers `slot 2 released: R10K from A1 on F-2`. A link that's made 65 seconds later does the same.

**2. A scan that's still being written during its check passes a later one, once it's renamed.**
- Input: write `R10K;A1` to scans/1.label, and type `load 1`, which is refused for its check digits. Append `;5000;84`, rename the file to done-1.label, and type `load 2` with no new scan.
- Right answer: `slot 2 blocked: scan the reel's label first`, which is what it says without the rename. The scan was waiting when a check ran (rule 7), and README.md lets a used one be renamed.
- It did: `slot 2 released: R10K from A1 on F-2`. The same happens if the file was empty at the first check, or lacked only its line ending and that check found no feeder.

**3. A blank row that's shorter or longer than the headings gets the sheet refused.** This one is minor.
- Input: `slot,feeder,part,alternates`, `1,F-1,A,` and `,,` on three lines. `,,,,` does the same.
- Right answer: a job with slot 1, since NOTES.md says that a row whose cells are all empty is skipped.
- It did: `the setup sheet can't be read: line 3 doesn't have one cell for each heading`.

### Gaps for the owner to decide
These follow the documents, or the documents are silent. I saw each, and each could hurt.
- **Nothing confirms that a withdrawn or wrong reel was cut off.** Load A1, splice on B1 of R10K-B, and withdraw R10K-B. The slot is blocked, but a load with A1's label releases it, whether or not B1 is still spliced behind. Likewise, a good splice releases a slot after a wrong one was refused.
- **A withdrawal can stop a slot for a reel that's used up.** With A1, B1 of R10K-B and C1 on a tape, withdrawing R10K-B costs a load. This is the open question in NOTES.md.
- **A changeover undoes a withdrawal without a word,** even to the same sheet. The next splice of the withdrawn part is accepted. The ticket asks for this.
- **A scan names no slot.** Within its minute, the scan of a reel that was put aside releases the next slot that takes its part, even after an `unload`. A new copy of a used scan does too.
- **A scan under a reused file name is ignored.** With a good scan waiting, and then a wrong reel's under a used name, the slot is released.
- **A leading X can be lost.** XR10K's label, without its first character, releases a slot for R10K.
- **A slot can stay released after its feeder has moved.** With F-1 moved to slot 2, a `load 2` with no scan doesn't ask the host, so slot 1 stays released. It also does when F-2, asked about slot 2, says that it's in slot 1.
- **An "empty" that comes after 5 seconds is lost.** The slot keeps its tape, and once the feeder is back a roll call releases it with no scan, whatever reel it now holds.
- **Three dead feeders in a row block all the slots after them.** With slots 1 to 3 garbled and 4 to 6 sound, every roll call leaves all six blocked.
- **A sheet can lose a row unnoticed.** A ditto mark (`"`) in a notes column on two rows is valid CSV for one cell, so the second row vanishes, and the job is ready without that slot. A sheet that's cut short at `R10K-B;R1` has R1 as an alternate.

## 2027-01-07, a second review, at 8883024
I looked where the first didn't. Its bugs and gaps aren't repeated here, and the code hasn't changed since.
- **The demo station:** a drop folder that's deleted, restored, moved to another disk or shared; a host that drips, floods, resets or never takes the call; replies and scans on either side of their time limits; and sheets in other encodings and with stray quotes. With 300,000 old scans a check takes 0.2 s, and a tape of 20,000 reels is spliced in 17 s.
- **A new importer, with the real providers:** 12,000 loads and 1,000 roll calls and changeovers, with a cancel or a deadline at a random moment. No scan passed a later check, and no roll call lost a tape. README.md's sample program works. Of 21 more tries at making, copying or keeping a release, or editing a job's setup, 19 don't compile, and the other two only declare a port.

### Bugs
Both use the first review's sheet, and a host with each feeder in its own slot.

**1. An old or leftover scan releases a slot after the drop folder is deleted and made again.** Each input did this 10 times in 10 with the folder on ext4. The first never did on tmpfs.
- Input: with the station running, `echo 'R10K;A1;5000;84' > scans/1.label`, and date that file an hour back. Restore the folder by `cp -r scans backup; rm -r scans; cp -r backup scans`, and type `load 1`.
- Right answer: `slot 1 blocked: scan the reel's label first`. NOTES.md says that the first check is refused after another folder has taken the drop folder's place, and rule 8 forbids so old a scan. With `mv scans backup; cp -r backup scans`, it is refused.
- It did: `slot 1 released: R10K from A1 on F-1`.
- A fresh scan also outlives its check, against rule 7. Scan A1, move the folder to another disk with `mv`, run `mkdir scans`, and type `load 1`, which finds no scan. Run `rmdir scans`, move the folder back, and type `load 2` with no new scan. It answers `slot 2 released: R10K from A1 on F-2`. If the folder is only moved within its disk, as in test/station.py, that's refused.

**2. A late reply doesn't block the slot whose feeder it names, though README.md says that it does.**
- Input: load slots 1 to 3, and type `roll call`. When the host is asked about slot 2, it sends `FEEDER;F-1;2;62` after 5.1 seconds.
- Right answer: slot 1 is blocked and its tape is forgotten. Under "What's proved", README.md says that a late reply "still shows that another slot's feeder has moved", and rule 10 has no exception for one.
- It did: `slot 2 blocked: the slot was unanswered, so call the roll again` and `waiting for [2]`, with slot 1 still released. A `load 2` that gets this reply leaves slot 1 released too, and blocks it if the reply takes 4.9 seconds.
- NOTES.md promises this only for a reply that "arrives just as the check times out". If that's all that the owner wants, it's README.md and rule 10 that are wrong.

### Gaps for the owner to decide
- **Typing `load` for `splice` hides the running reel from a withdrawal.** Load A1 and splice on B1 of R10K-B. Then splice on C1 of R10K, but type `load 1`. That's accepted without a word, and the tape is just C1. Withdrawing R10K-B now leaves the job `ready to run`, and so does a changeover to a sheet without it. B1's label also releases slot 2.
- **A preview's `clear` misses a reel that's still on the machine.** After a refused `load 3`, a preview of a sheet that has only slot 1 says `clear [2]`, though nothing was taken out of slot 3.
- **Two stations on one drop folder each use every scan.** One scan of A1 released slot 1 at one station and slot 2 at the other. README.md doesn't say that each needs its own folder.
- **Touching a scan makes it new.** After `touch scans/*.label`, a scan that had waited an hour releases a slot. So does one that was already refused as too old, if it's renamed too.
- **A new scan can be taken for a used one where file times are in whole seconds.** I set such times by hand. If a used scan is removed, and the next has the same size and second, it's ignored. With a wrong reel's scan ignored in that way, and a good one beside it, the slot is released.
- **Stray files beside the scans count or not by their names alone.** A wrong reel's scan in 2.LABEL is ignored, so a good one beside it releases the slot. A `._1.label`, such as a Mac leaves on a share, gets the check refused for "different labels".
- **Some sheets that have only one meaning are refused for a column that's meant to be ignored.** A note of `7" reel` without quotes around it does that. So does `10µF` in Windows-1252, in the demo, which reads its sheet as README.md's sample does.
