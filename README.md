# feeders
The check that an operator's station runs when a placement feeder is loaded. It asks the feeder who it is, reads the reel's scanned label, and keeps the slot blocked until both match the job's setup sheet.

## Using it
Add it with `stet add DIR line/feeders`, and put `may use files.read, network` under its entry in package.stet. It dials only the host, and reads only the folder, that you hand it.

```stet
import grants
import io
import line/feeders { FeederHost, Job, Scanner, Setup }
import line/feeders/drop_folder { DropFolder }
import line/feeders/tcp_host { TcpHost }
import tls { Tls }

fn main() {
  var job = Job.new(Setup.parse(io.read_text("setup.csv")))
  var scanner = DropFolder.open(grants.readable("scans"))
  host = TcpHost.new(grants.peer_plaintext("127.0.0.1", 7070))

  with Tls = tls.Off {}, FeederHost = host, Scanner = edit scanner {
    Console.print("Load slot 1, scan its reel, and press Enter.")
    _ = io.read_stdin_line(100)
    job.load(1) catch refusal { Console.print("Blocked: {refusal}") }
  }

  if job.release(1) is some(release) { Console.print("Released for {release.reel().part}") }
}
```

| Call | What it does |
|-|-|
| `job.load(slot)` | Checks the slot's feeder and the reel that was just scanned. If it fails, with a `Refusal`, the slot is blocked and has to be loaded again. |
| `job.splice(slot)` | Does the same for the next reel on a loaded tape, which also has to be a new reel that isn't empty. If it fails, the slot is blocked, and the operator can try another reel. But if the feeder was found missing or changed, it takes a `load`. |
| `job.unload(slot)` | Blocks the slot. Call it when a feeder is pulled, since nothing is watched between checks. |
| `job.release(slot)` | Lends the slot's `Release`, if it has one. Have your code that lets a slot run take one: you can't make it, copy it, or keep it once the job changes. |
| `job.is_blocked(slot)`, `job.blocked_slots()`, `job.is_ready()` | Say what's still blocked. |
| `job.tape(slot)` | Lists the reels that were accepted on the slot's tape. |

A job isn't saved, so after a restart every slot is blocked. The host has 5 seconds to answer, and the folder 30.

Your tests get a fake host and a fake scanner by saying `with feeders`. feeders.fakes has the rest of what they can do.

```stet
import line/feeders { Reel }

test "a wrong reel leaves its slot blocked" with feeders {
  var job = Job.new(Setup.parse("slot,feeder,part,alternates\n1,F-100,R10K,\n"))
  FeederHost.plug_in(1, "F-100")
  Scanner.scan(Reel { part: "R22K", id: "A1", quantity: 5000 })
  expect job.load(1) fails :mismatch(:wrong_part("R10K", "R22K"))
}
```

## The demo
demo/station.stet is a whole station, and demo/feeder_host.py a pretend machine for it.

```sh
stet build demo/station.stet -o tmp/station
mkdir -p tmp/scans
python3 demo/feeder_host.py 7070 1=F-100 2=F-200 &
tmp/station demo/setup.csv tmp/scans --port 7070
```

In another terminal, scan a reel with `echo 'R10K;A1;5000;84' > tmp/scans/1.label`. Then type `load 1` at the station.

## Formats
- **Names** of parts, feeders and reels are printable ASCII, with no semicolon and no space at either end. They're compared exactly, so case matters. A slot is a whole number from 0.
- **A setup sheet** is CSV with the columns `slot`, `feeder`, `part` and `alternates`, the last separated by semicolons. Other columns are ignored. A sheet with no slots, or with a slot twice, is refused.
- **A label** is `PART;REEL;QUANTITY;` and two check digits. To work those out, start with 1, and for each byte before them multiply by 10, add the byte, and keep the remainder by 97. `reel.label()` prints one.
- **The drop folder** gets a file of at most 8 KB for each scan, under a name that ends in `.label` and is never reused. Each check uses up all the new files, and those that were there when the folder was opened don't count. The package removes none.
- **The protocol** is one question and one reply for each TCP connection. Each is a line of at most 1,024 bytes, with check digits as on a label. `WHO;7;21` asks about slot 7. The reply is the feeder's id and the slot that it says it's in, as in `FEEDER;F-100;7;54`, or `EMPTY;55`.

## What's proved
- A slot is released only if the feeder that just answered is the setup's, says that it's in that slot, and the reel that was just scanned has an acceptable part.
- A part is acceptable exactly when it's the slot's part or one of its alternates. No other part is ever accepted onto a tape.
- A splice is accepted only on a loaded slot, and only for a reel that has a positive quantity and isn't on that tape already.
- A label or a reply with wrong check digits is refused, and misreading any one character of a good one makes its digits wrong.
- Every slot starts blocked. A load or a splice leaves its slot blocked exactly when it fails, and changes no other slot. A job is ready exactly when none of its slots is blocked.

The proofs take the word of whatever provides `FeederHost` and `Scanner`, which the station chooses.

## What's only tested
- That a good load or splice goes through, and when a tape is forgotten. Both are compared with a model.
- Reading a sheet's CSV, and the fields of a label or a reply.
- The TCP client, and that the drop folder gives each scan once. Both run under simulated faults, and against a real socket and folder.
- That the compiler refuses a station that tries to make, copy or keep a release.
