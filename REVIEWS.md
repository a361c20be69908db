# Reviews

## 2027-01-07, at d9b0037
I ran the built demo station against a real socket and folder. I tried odd file names, links, pipes, half-written scans and extreme dates; silent, late and garbled hosts; odd sheets and commands; and 2,000 slots, which load in 2 s. Over 30,000 random loads, splices, unloads, roll calls, changeovers, approvals and withdrawals, it agreed with a separate model on the blocked slots and the alternates. A new importer with its own scanner and host can be released, and README.md's sample test passes in one. I found nothing wrong in approvals or withdrawals.

### Bugs
The first two use this sheet, and a host with F-1 in slot 1 and F-2 in slot 2.

```
slot,feeder,part,alternates
1,F-1,R10K,R10K-B
2,F-2,R10K,R10K-B;R10K-B
3,F-3,C100N,C100N
```

**1. An old or used scan releases a slot when it's reached through a symbolic link.**
- Input: before the station starts, `echo 'R10K;A1;5000;84' > scans/1.label`, and date that file an hour back. Start the station, run `ln -s 1.label scans/2.label`, and type `load 1`.
- Right answer: the slot stays blocked. A scan is good for 60 seconds from when its file was written (README.md, and rule 8 in NOTES.md), and one that was there at the start doesn't count. A hard link to that file is refused, and so is a `cp -p` of it.
- It did: `slot 1 released: R10K from A1 on F-1`.
- It also breaks rule 7. Scan into 1.label, and have `load 1` use it up and be refused, with slot 1 empty. Then `ln -s 1.label scans/latest.label`, and `load 2` answers `slot 2 released: R10K from A1 on F-2`. A link that's made 65 seconds later does the same.

**2. A scan that's still being written during its check passes a later one, once it's renamed.**
- Input: write `R10K;A1` to scans/1.label, and type `load 1`, which is refused for its check digits. Append `;5000;84`, rename the file to done-1.label, and type `load 2` with no new scan.
- Right answer: `slot 2 blocked: scan the reel's label first`, which is what it says without the rename. The scan was waiting when a check ran (rule 7), and README.md lets a used one be renamed.
- It did: `slot 2 released: R10K from A1 on F-2`. The same happens if the file was empty at the first check, or lacked only its line ending and that check found no feeder.

**3. A blank row that's shorter or longer than the headings gets the sheet refused.** This one is minor.
- Input: `slot,feeder,part,alternates`, `1,F-1,A,` and `,,` on three lines. `,,,,` does the same.
- Right answer: a job with slot 1, since NOTES.md says that a row whose cells are all empty is skipped.
- It did: `the setup sheet can't be read: line 3 doesn't have one cell for each heading`.

### Gaps for the owner to decide
These follow the documents, or the documents are silent. I saw each, and each could hurt.
- **Nothing confirms that a withdrawn or wrong reel was cut off.** Load A1, splice on B1 of R10K-B, and withdraw R10K-B. The slot is blocked, but a load with A1's label releases it, whether or not B1 is still spliced behind. Likewise, a good splice releases a slot after a wrong one was refused.
- **A withdrawal can stop a slot for a reel that's used up.** With A1, B1 of R10K-B and C1 on a tape, withdrawing R10K-B costs a load. This is the open question in NOTES.md.
- **A changeover undoes a withdrawal without a word,** even to the same sheet. The next splice of the withdrawn part is accepted. The ticket asks for this.
- **A scan names no slot.** Within its minute, the scan of a reel that was put aside releases the next slot that takes its part, even after an `unload`. A new copy of a used scan does too.
- **A scan under a reused file name is ignored.** With a good scan waiting, and then a wrong reel's under a used name, the slot is released.
- **A leading X can be lost.** XR10K's label, without its first character, releases a slot for R10K.
- **A slot can stay released after its feeder has moved.** With F-1 moved to slot 2, a `load 2` with no scan doesn't ask the host, so slot 1 stays released. It also does when F-2, asked about slot 2, says that it's in slot 1.
- **An "empty" that comes after 5 seconds is lost.** The slot keeps its tape, and once the feeder is back a roll call releases it with no scan, whatever reel it now holds.
- **Three dead feeders in a row block all the slots after them.** With slots 1 to 3 garbled and 4 to 6 sound, every roll call leaves all six blocked.
- **A sheet can lose a row unnoticed.** A ditto mark (`"`) in a notes column on two rows is valid CSV for one cell, so the second row vanishes, and the job is ready without that slot. A sheet that's cut short at `R10K-B;R1` has R1 as an alternate.
