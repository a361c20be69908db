// A small operator's station. It reads commands such as "load 1" from standard input, and exits
// with 0 if the job is ready when they end.

import cli
import feeders { FeederHost, Job, Scanner, Setup, Slot }
import grants
import io
import net
import tls { Tls }
import feeders/drop_folder { DropFolder }
import feeders/tcp_host { TcpHost }

// Checks feeders and reels against a setup sheet.
data Options {
  sheet: cli.File,  // the setup sheet, in CSV
  scans: cli.File,  // the scanner's drop folder
  port: net.Port,   // where the feeder host listens, on this machine
}

Options is cli.Cli { sheet as "SHEET", scans as "SCANS", port as "--port" }

type Action = load | splice | unload

fn parse_command(line: Str) -> (Action, Slot)? {
  [action, slot] = line.words().list() else return none
  (try Action.from_name(action), try slot.bytes.parse_digits(10))
}

// Returns what to tell the operator.
fn perform(edit job: Job, action: Action, slot: Slot) -> Text {
  {
    match action {
      :load => job.load(slot)
      :splice => job.splice(slot)
      :unload => job.unload(slot)
    }
  } catch refusal {
    return "slot {slot} blocked: {refusal}"
  }

  release = job.release(slot) else return "slot {slot} blocked"
  "slot {slot} released: {release.reel().part} from {release.reel().id} on {release.feeder()}"
}

fn print_status(job: Job) {
  Console.print(if job.is_ready() { "ready to run" } else { "waiting for {job.blocked_slots()}" })
}

fn main() -> u8 {
  options = cli.read<Options>("station") catch e { return cli.report(e) }
  var job = Job.new(Setup.parse(io.read_text(options.sheet.path())))
  peer = grants.local_peer("127.0.0.1", options.port) else panic("that's a loopback address")
  var scanner = DropFolder.open(grants.readable(options.scans.path()))

  print_status(job)
  with Tls = tls.Off {}, FeederHost = TcpHost.new(peer), Scanner = edit scanner {
    io.each_stdin_line(f: line => {
      (action, slot) = parse_command(line.utf8_lossy())
        else return Console.print("type load, splice or unload, and then a slot")

      Console.print(perform(edit job, action, slot))
      print_status(job)
    })
  }

  if job.is_ready() { 0 } else { 1 }
}
