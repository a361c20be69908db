# feeders
On an electronics assembly line, one wrong reel on a placement machine can fill a whole batch with the wrong part. This package lets an operator's station catch that. When a reel is loaded, it reads the reel's scanned label and asks the feeder who it is. The slot stays blocked until both match the job's setup sheet.

## A first example
This sheet says that slot 1 takes feeder F-100, with the part R10K or its alternate R10K-B. The program loads that slot twice, first with a wrong reel and then with a right one. Save it in this project as tmp/first.stet, and run `stet run tmp/first.stet`.

```stet
import feeders { FeederHost, Identity, Job, Scan, Scanner, Setup, Slot }

const sheet = "slot,feeder,part,alternates\n1,F-100,R10K,R10K-B\n"

// Stands in for the machine, which has feeder F-100 in the slot.
type PretendHost {}

PretendHost is FeederHost {
  fn identify(self, slot: Slot) -> FeederHost.identify {
    :found(Identity { feeder: "F-100", slot })
  }
}

// Stands in for a scanner that has just made this scan.
type PretendScanner { scan: Scan }

PretendScanner is Scanner {
  fn take_scans(self) -> Scanner.take_scans { :scanned([@scan]) }
}

fn main() {
  var job = Job.new(Setup.parse(sheet))
  for label in ["R22K;D1;5000;27", "R10K;A1;5000;84"] {
    Console.print("Scanned {label}")
    scan = Scan { label: label.bytes, time: Clock.now() }
    with FeederHost = PretendHost {}, Scanner = PretendScanner { scan } {
      job.load(1) catch refusal { Console.print("Blocked: {refusal}") }
    }

    if job.release(1) is some(release) { Console.print("Released for {release.reel().part}") }
  }
}
```

It prints this:

```text
Scanned R22K;D1;5000;27
Blocked: R22K is neither R10K nor one of its alternates
Scanned R10K;A1;5000;84
Released for R10K
```

## The words used here
- A *job* is a setup sheet together with the state of each of its slots.
- The *host* is the machine's feeder host, which passes a question on to the feeder in a slot.
- A *load* starts a slot with a reel, and a *splice* joins the next reel onto it. A *check* is a load or a splice.
- A *tape* is the job's record of the reels that it accepted in a slot. When a tape is *forgotten*, the slot has to be loaded again. That doesn't mean that the reels have left the feeder.
- A slot is *released* when it may run, and *blocked* otherwise. Every slot starts blocked.
- A *roll call* asks whether each loaded feeder is still in its slot. A released slot that goes unanswered is *waiting*. It's blocked, but a later roll call can release it with no scan.
- A *changeover* moves a job to a new sheet.

## Using it in a station
Add the package with `stet add DIR line/feeders`, and put `may use Clock, files.read, network` under its entry in package.stet. It dials only the host, and reads only the folder, that you hand it.

A real station asks the host through `TcpHost`, and reads the scanner's files through `DropFolder`. This one needs a sheet in setup.csv, a folder named scans, and a host on port 7070. [The demo](#the-demo) shows how to get all three without a machine.

```stet
import grants
import io
import line/feeders { FeederHost, Job, Scanner, Setup }
import line/feeders/drop_folder { DropFolder }
import line/feeders/tcp_host { TcpHost }
import tls { Tls }

fn main() {
  var job = Job.new(Setup.parse(io.read_text("setup.csv")))
  var scanner = DropFolder.open(grants.readable("scans"))
  host = TcpHost.new(grants.peer_plaintext("127.0.0.1", 7070))

  with Tls = tls.Off {}, FeederHost = host, Scanner = edit scanner {
    Console.print("Load slot 1, scan its reel, and press Enter.")
    _ = io.read_stdin_line(100)
    job.load(1) catch refusal { Console.print("Blocked: {refusal}") }
  }

  if job.release(1) is some(release) { Console.print("Released for {release.reel().part}") }
}
```

| Call | What it does |
|-|-|
| `job.load(slot)` | Checks the slot's feeder and the reel that was just scanned, and starts a new tape with that reel. |
| `job.splice(slot)` | Does the same check for the next reel, and adds it to the slot's tape. |
| `job.unload(slot)` | Blocks the slot and forgets its tape. Call it when a feeder is pulled. |
| `job.roll_call()` | Asks whether each loaded feeder is still in its slot, and reports the slots that end up blocked. |
| `job.change_over(next)` | Moves the job to a new `Setup`, keeps the slots that needn't change, and calls their roll. |
| `job.preview(next)` | Lists the slots that a changeover would `keep`, and those to `load` and to `clear`. It changes nothing and asks no feeder. |
| `job.approve(slot, part)` | Adds the part to the end of the slot's alternates, unless the slot already accepts it. |
| `job.withdraw(slot, part)` | Takes the part off the slot's alternates. |
| `job.release(slot)` | Lends the slot's `Release`, if it has one. |
| `job.is_blocked(slot)`, `job.blocked_slots()`, `job.is_ready()` | Say what's still blocked. |
| `job.tape(slot)` | Lists the reels on the slot's tape, oldest first. |

Have the code that lets a slot run take a `Release`. A station can't make one, copy one, or keep one once the job changes.

Your tests get a fake host and a fake scanner by saying `with feeders`. `Scanner.scan(reel, age: 65s)` makes a scan that's too old, and feeders.fakes has the rest of what they can do.

```stet
import line/feeders { Reel }

test "a wrong reel leaves its slot blocked" with feeders {
  var job = Job.new(Setup.parse("slot,feeder,part,alternates\n1,F-100,R10K,\n"))
  FeederHost.plug_in(1, "F-100")
  Scanner.scan(Reel { part: "R22K", id: "A1", quantity: 5000 })
  expect job.load(1) fails :mismatch(:wrong_part("R10K", "R22K"))
}
```

## Loads and splices
A check releases a slot if the sheet's feeder answers from that slot, and the scanned reel has the slot's part or one of its alternates. The reel can't be empty. A splice also needs a slot that has a tape, and a reel that isn't on that tape yet. The host has 5 seconds to answer, and the scanner has 30.

A check that's refused fails with a `Refusal`, which prints as words for the operator, and leaves its slot blocked. After a refused load, the slot has to be loaded again. After a refused splice, the tape is kept, so the operator can try another reel. But if that splice found the feeder missing or changed, the tape is forgotten.

Each reel needs its own id. A check is refused with `:on_another_tape(slot)` while that id is anywhere on another slot's tape, even if that slot is blocked. The id is free again once the tape is forgotten.

Each feeder needs its own id too. If the host's reply names the feeder that the sheet gives another slot, that slot is blocked as well, and its tape is forgotten. It doesn't matter which slot the feeder says it's in.

## Scans and the drop folder
The scanner writes each scan to a new file in its drop folder. The file holds at most 8 KB, and has a name that ends in `.label` and is never reused. Each check uses up all the new files, and those that were there when the folder was opened don't count. So give each job a newly opened `DropFolder`, and no scan will be left over from the last one. A changeover continues the same job, with the same folder.

A scan is good for 60 seconds from when its file was written, and the time that the check takes counts too. If any new scan is older than that, or is dated more than 60 seconds ahead, the check is refused with `:scan_too_old`, and its scans are used up.

The package removes no files. You may remove or rename a finished scan once it's used, and that costs no extra scan. Besides its name, a scan is known by its inode, its size and its time of writing.

A scan that was unfinished at its check stays used. If it's then finished and renamed, it can't be told from a new file that has the same inode and begins with the same bytes. The check that meets either is refused with `:no_scan`, whatever else was scanned, and the operator scans again.

A symbolic link is never a scan, whatever it points to. A new link, folder or pipe that's named like a scan gets the check refused with `:scanner_failed`. The drop folder itself may be reached through a link.

## Roll calls and changeovers
A roll call goes through the sheet in order, and asks the host once about each slot that still has a tape. It returns a `BlockedSlot { slot, reason }` for each of those that ends up blocked, in the same order.

| The reply | The slot | The reason |
|-|-|-|
| Its own feeder, from that slot | Is released with the same reel, unless a refused splice had blocked it. | None, or `:needs_splice_or_load` |
| Empty, or a wrong feeder or slot | Is blocked, and its tape is forgotten. | `:no_feeder` or `:mismatch(…)` |
| Its feeder, when another slot was asked about | Is blocked, and its tape is forgotten. | `:answered_for(slot)` |
| Unreachable, late or garbled | Is blocked, and keeps its tape. | `:unanswered` |

A forgotten tape's reason is whatever first caused that. After three unanswered slots in a row, or if it's canceled, the roll call stops asking, and the rest count as unanswered. A waiting slot is released by the next roll call that hears its feeder. A load, a splice or an unload ends the waiting, even one that's refused, and so does forgetting the tape.

A changeover keeps a slot if it's released or waiting, and the new sheet gives it the same feeder and accepts every reel on its tape. Every other slot is blocked and its tape is forgotten, even if its feeder only moves. The changeover returns the report of the kept slots' roll call, so use `job.blocked_slots()` for all that's left to do.

A preview's `keep` and `load` are in the new sheet's order. Its `clear` has the slots with tapes that the new sheet doesn't use, in the old sheet's order.

A roll call, a changeover or a preview uses up no scans, so a scan that was made before one counts for the next check.

## Changing a slot's alternates
An approval or a withdrawal shows in `job.setup` at once, and later loads and splices go by it. It lasts until a changeover, after which only the new sheet counts. The sheet's file isn't rewritten. Neither asks a feeder or reads scans, and neither releases a slot, so one that a refused splice blocked still needs another splice or a load.

Either may fail with an `AlternateError`, which prints as words for the operator, and then nothing changes.

| The error | When |
|-|-|
| `:unknown_slot` | The job doesn't use the slot. |
| `:main_part(part)` | The part to withdraw is the slot's main part, even if it's listed as an alternate too. |
| `:not_an_alternate(part)` | The part to withdraw isn't one of the slot's alternates, spelled exactly. |

The slot keeps running, with one exception. Withdrawing a part that's anywhere on the slot's tape blocks the slot and forgets the tape, since any reel on the tape might be the one that's running. Approving the part again doesn't undo that. So look at `job.is_blocked(slot)` after a withdrawal, or at `job.tape(slot)` before it.

## Formats
**Names** of parts, feeders and reels are printable ASCII, with no semicolon and no space at either end. They're compared exactly, so case matters. A slot is a whole number from 0.

**A setup sheet** is CSV with the columns `slot`, `feeder`, `part` and `alternates`. The alternates are separated by semicolons, and other columns are ignored. A sheet is refused if it has no slots, or has a slot, a feeder or one of those columns twice. Each row has to be one line. So a sheet with a line break inside any cell is refused, even in a heading or an ignored column, and the refusal names the line where that row begins. This means that a note can't have two lines, and that a ditto mark has to be written `""""`, as a spreadsheet saves it.

**A label** is `PART;REEL;QUANTITY;` and two check digits, and `reel.label()` prints one. To work the digits out, start with 1. Then for each byte before them, multiply by 10, add the byte, and keep the remainder by 97.

**The host's protocol** is one question and one reply for each TCP connection. Each is a line of at most 1,024 bytes, with check digits as on a label. `WHO;7;21` asks about slot 7. The reply gives the feeder's id and the slot that it says it's in, as in `FEEDER;F-100;7;54`, or else it's `EMPTY;55`.

## The demo
demo/station.stet is a whole station, and demo/feeder_host.py is a pretend machine for it. Start them from this project's top.

```sh
stet build demo/station.stet -o tmp/station
mkdir -p tmp/scans
python3 demo/feeder_host.py 7070 1=F-100 2=F-200 3=F-300 &
tmp/station demo/setup.csv tmp/scans --port 7070 --next demo/next.csv
```

In another terminal, scan a reel with `echo 'R10K;A1;5000;84' > tmp/scans/1.label`. Then type `load 1` at the station, which answers `slot 1 released: R10K from A1 on F-100`. It also takes `splice 1`, `unload 1`, `roll call`, `preview` and `changeover`. The last two always use the sheet that `--next` names, which is read when the station starts.

`approve 1 R10K-D` and `withdraw 1 R10K-B` answer with the slot's alternates, or with the refusal. The part is the rest of the line, less the white space at its ends.

## Limits
The job knows only what was scanned, and never sees the reels themselves.
- **A load says that the tape holds only that reel.** So a load in place of a splice hides the earlier reels from a withdrawal or a changeover, and their labels can then release another slot.
- **Nothing confirms that a refused or withdrawn reel was cut off.** The next good load or splice releases the slot, whatever is still joined to its reel.
- **A preview's `clear` misses a reel whose tape was forgotten,** as by a refused load, though it may still be on the machine.
- A reel that's swapped between two answers of its feeder goes unnoticed, since a feeder only says who and where it is.
- The job doesn't know when a reel is used up, so withdrawing that reel's part still stops the slot.
- A changeover undoes approvals and withdrawals without a word, even if it's to the same sheet.
- A job isn't saved, so after a restart every slot is blocked.

The job hears from a feeder only when it asks.
- **Three slots in a row that never answer stop every roll call there,** so the slots after them stay blocked. Unload those three to let the roll call past.
- Nothing is watched between calls, so a slot can stay released after its feeder has moved. A check of the new slot doesn't notice if it's refused before it asks the host, as for its scan or for a slot that the job doesn't use. Nor is a slot blocked when some other feeder says that it's in that slot.
- A reply that comes after the host's 5 seconds is never heard, so it shows nothing about any feeder. If a roll call loses an "empty" in that way, the slot keeps its tape. Once the feeder is back, a roll call releases it with no scan, whatever reel it now holds.

A scan is only a file with a date.
- A scan names no slot. Within its minute it counts for whichever check comes next, even if its reel was put aside, and even after an `unload`.
- The station's clock and the one that dates the files have to agree. If the files' clock is ahead, a scan lasts that much longer. If they're over a minute apart, new scans are refused.
- A scan that's copied or touched can count as new, and so release a slot with nothing scanned.
- Each station needs its own folder. Two that share one would each use every scan.
- Whoever remakes or restores the folder has to open it again before the next check, with `DropFolder.open`, or by restarting the demo. That includes moving it to another disk and back. A remade folder can get the old one's inode, and then its old scans can count as new. The `Job` can carry on.
- A check only knows the files that it finds under new names, so tidy only the used scans. One that's moved out of sight or onto a used name before its check can count for a later check, within its minute, once it gets a new name. So can one that's renamed while its check is listing a large folder.
- A new scan is ignored if it has a used name. Where file times are in whole seconds, it's also ignored if it gets a removed scan's inode, size and second. If the ignored scan was a wrong reel's, a good one beside it releases the slot.
- A file counts or not by its name alone. `2.LABEL` is ignored. `._1.label`, such as a Mac leaves on a share, is read as a scan, and gets the check refused.
- Opening a folder reads the scans that are in it, and keeps their contents in memory.
- A scanner of your own can't read the clock inside `take_scans`. The compiler refuses that, so date each scan when it's made.

Labels and sheets have limits of their own.
- A character that's lost from a label or added to it slips past the check digits about 1 time in 97. A leading X always does, so `XR10K` can be read as `R10K`.
- A sheet that was cut short can still be accepted. One that ends at `R10K-B;R1` has R1 as an alternate.
- A column that's otherwise ignored can still get a sheet refused, as a note of `7" reel` does unless it's quoted. A sheet also has to be UTF-8, so the demo refuses one with `10µF` in Windows-1252.

## What's proved
`stet prove` shows that each statement in these lists holds for every input. In them, a reply that arrives just as the wait for it ends counts as no answer from the slot that was asked about. It still shows that another slot's feeder has moved.

These are about checks.
- A load or a splice releases a slot only if the setup's feeder has just answered that it's in that slot, and the scanner has just given a label that spells an acceptable part.
- The scanner dated each of that check's scans within 60 seconds of the station's clock, which is read again after the feeder has answered.
- A part is acceptable exactly when it's the slot's part or one of its alternates. No other part is ever accepted onto a tape, and nor is an empty reel.
- A splice is accepted only on a loaded slot, and only for a reel that isn't on that tape already. A refused splice forgets the tape exactly when the host said that the right feeder isn't in the slot.
- No reel id is ever on two tapes of a job, and a released slot's reel is the last on its tape.
- A load or a splice that meets those rules goes through, as long as the scanner and the host answer, its scans are all the same label and stay within their minute, and the check before it could read its scans.
- Each check asks for the scans exactly once. If it doesn't get them, the job's next check is refused, whatever other calls come between.
- Every slot starts blocked. A load or a splice leaves its slot blocked exactly when it fails, and changes no other slot, except as below. A job is ready exactly when none of its slots is blocked.
- If the host names a slot's feeder when it's asked about another slot, the feeder's own slot is blocked and its tape is forgotten. No setup gives a feeder two slots.

These are about roll calls and changeovers.
- After either, a slot is released only if its own feeder answered from that slot during it, its last load or splice was accepted, and its tape has been kept since.
- A roll call forgets a tape exactly when a reply says that the slot is empty, that its feeder or that feeder's slot is wrong, or that its feeder is elsewhere. Otherwise a released or waiting slot is released if its feeder was heard, and waits if it wasn't.
- If the host answers every question, no slot is skipped: each one that keeps its tape has had its feeder heard.
- A changeover keeps exactly the released or waiting slots whose feeder is the same and whose reels the new sheet all accepts, and treats them as a roll call does under the new sheet. Afterward no tape holds a part that the new sheet doesn't accept for that slot.
- A report names exactly the slots that had tapes, or in a changeover were kept, and end up blocked. A preview's three lists have exactly the slots that they should.
- A roll call, a changeover or a preview reads no scans.

These are about approvals and withdrawals.
- An approval succeeds exactly when the job uses the slot. It adds the part to the end of that slot's alternates, or changes nothing if the slot already accepts it.
- A withdrawal succeeds exactly when the part is one of the slot's alternates and isn't its main part. It takes off every listing of that part, and leaves the others in order.
- Once a part is withdrawn from a slot, none of it is on that slot's tape, and no load or splice accepts it there. Only an approval of that part for that slot, or a changeover, can allow it again.
- Neither releases a blocked slot or changes another slot, and one that's refused changes nothing. The slot itself stays released, waiting or blocked, with the same tape, unless the withdrawn part was on that tape. Then it's blocked, and the tape is forgotten.
- Neither asks a feeder or reads scans.

These are about reading labels, replies, sheets and scans.
- A release has the part, the reel id and the quantity that its label spells, with the names byte for byte. Every well-formed label is read, and `reel.label()` prints one that reads back.
- A label or a reply with wrong check digits is refused, and misreading any one character of a good one as another makes its digits wrong.
- `TcpHost` asks about the slot that it's given, and reports a feeder only with the id and the slot that the first line of its reply spells.
- If a sheet is accepted, the setup has each of its rows that isn't blank, and no others. Each has the slot, the feeder, the part and the alternates that stand under those headings, less the white space around them. None of its cells has a line break.
- `DropFolder` gives only what it has just read, less the line ending, under a name that the folder says is an ordinary file's, and with the time when that file was last written.
- It never gives a scan from a name that was there when it was opened, or that an earlier check listed. It gives none in the check after one that couldn't list the folder.

**It's only partly proved that a scan is under a minute old, and counts for one check.** The claims on `DropFolder` are about names, and an old scan can come back under a new one. That a hard link or a rename doesn't make it new is only tested.

No index, sum or conversion in the package's own code can panic.

The proofs stop at the ports. They take the word of whatever provides `FeederHost` and `Scanner`, which the station chooses, and of the disk and the network behind those. They also rely on the claims of Stet's own libraries, such as how csv cuts a sheet into cells.

## What's only tested
Run the tests with `stet test --scripts`.
- A model of the job is compared with the real one, over random shifts. That tests which reason a refusal gives, and which slot it names.
- The same model tests which slots a roll call asks about, in what order, and when it stops. It also tests the reasons in a report, and the order of a report and of a preview's lists.
- It also tests which error a refused approval or withdrawal gives, and that the slots stay in the sheet's order.
- It's only tested that a good sheet is accepted, and which bad ones are refused. The reader is compared with a plain one, and the job's slots with the sheet's lines.
- It's only tested that `TcpHost` gets a good reply through, says that a slot is empty only when the host does, and gives up on a bad reply.
- It's only tested that `DropFolder` finds every new scan, and knows a used one that's renamed or hard-linked, even if it was unfinished at its check. The same goes for refusing a link or a used scan that takes a new one's name during a check, and for noticing that a folder with another device or inode has stood in for its own, even during a check.
- `TcpHost` and `DropFolder` both run under simulated faults, and against a real socket and folder.
- Scripts test that the first example prints what's shown, that the compiler refuses a station that tries to make, copy or keep a release, and that `stet add` warns of no guard. That last one is slow/importers.sh, which is run by hand.
