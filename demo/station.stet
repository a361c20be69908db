// A small operator's station. It reads commands such as "load 1" from standard input, and exits
// with 0 if the job is ready when they end.

import cli
import feeders { BlockedSlot, FeederHost, Job, PartNumber, Scanner, Setup, Slot }
import grants
import io
import net
import tls { Tls }
import feeders/drop_folder { DropFolder }
import feeders/tcp_host { TcpHost }

// Checks feeders and reels against a setup sheet.
data Options {
  sheet: cli.File,  // the setup sheet, in CSV
  scans: cli.File,  // the scanner's drop folder
  port: net.Port,   // where the feeder host listens, on this machine
  next: cli.File?,  // the setup sheet to preview and change over to
}

Options is cli.Cli {
  sheet as "SHEET", scans as "SCANS", port as "--port", next as "--next"
}

type Action = load | splice | unload
type Change = approve | withdraw

type Command =
  | on_slot(Action, Slot)
  | on_alternates(Change, Slot, PartNumber)
  | roll_call
  | preview
  | changeover

const usage = "type load, splice or unload and a slot, approve or withdraw and a slot and a part, "
  + "or else roll call, preview or changeover"

const no_next_sheet = "there's no next sheet, so start the station with --next"

fn parse_command(line: Str) -> Command? {
  match line.words().list() {
    ["roll", "call"] => :roll_call
    ["preview"] => :preview
    ["changeover"] => :changeover
    [action, slot] => :on_slot(try Action.from_name(action), try slot.bytes.parse_digits(10))
    [change, slot, _, ..] => {
      // A part may have spaces in it, so it's the whole rest of the line.
      part = line.trim().trim_prefix(change).trim().trim_prefix(slot).trim()
      :on_alternates(
        try Change.from_name(change),
        try slot.bytes.parse_digits(10),
        try PartNumber.of(part),
      )
    }
    else => none
  }
}

// Returns what to tell the operator.
fn perform(edit job: Job, command: Command, next: Setup?) -> Text {
  match command {
    :on_slot(action, slot) => act_on_slot(edit job, action, slot)
    :on_alternates(change, slot, part) => change_alternates(edit job, change, slot, part)
    :roll_call => describe(job.roll_call())
    :changeover => describe(job.change_over(next else return no_next_sheet))
    :preview => {
      preview = job.preview(next else return no_next_sheet)
      "keep {preview.keep}, load {preview.load}, clear {preview.clear}"
    }
  }
}

fn describe(report: [BlockedSlot]) -> Text {
  if report.is_empty() { return "nothing to report" }
  report.map(blocked => "slot {blocked.slot} blocked: {blocked.reason}").join("\n")
}

fn act_on_slot(edit job: Job, action: Action, slot: Slot) -> Text {
  {
    match action {
      :load => job.load(slot)
      :splice => job.splice(slot)
      :unload => job.unload(slot)
    }
  } catch refusal {
    return "slot {slot} blocked: {refusal}"
  }

  release = job.release(slot) else return "slot {slot} blocked"
  "slot {slot} released: {release.reel().part} from {release.reel().id} on {release.feeder()}"
}

fn change_alternates(edit job: Job, change: Change, slot: Slot, part: PartNumber) -> Text {
  had_tape = not job.tape(slot).is_empty()
  {
    match change {
      :approve => job.approve(slot, part)
      :withdraw => job.withdraw(slot, part)
    }
  } catch refusal {
    return "slot {slot} unchanged: {refusal}"
  }

  row = job.setup.get(slot) else panic("a slot that the job doesn't use is refused")
  var answer = if row.alternates.is_empty() {
    "slot {slot} has no alternates"
  } else {
    "slot {slot} alternates: {row.alternates.map(alternate => Text(alternate)).join("; ")}"
  }

  if had_tape and job.tape(slot).is_empty() {
    answer.add(" ({part} was on its tape, so load it again)")
  }

  answer
}

fn print_status(job: Job) {
  Console.print(if job.is_ready() { "ready to run" } else { "waiting for {job.blocked_slots()}" })
}

fn main() -> u8 {
  options = cli.read<Options>("station") catch e { return cli.report(e) }
  var job = Job.new(Setup.parse(io.read_text(options.sheet.path())))
  next = options.next.map(sheet => Setup.parse(io.read_text(sheet.path())))
  peer = grants.local_peer("127.0.0.1", options.port) else panic("that's a loopback address")
  var scanner = DropFolder.open(grants.readable(options.scans.path()))

  print_status(job)
  with Tls = tls.Off {}, FeederHost = TcpHost.new(peer), Scanner = edit scanner {
    io.each_stdin_line(f: line => {
      command = parse_command(line.utf8_lossy()) else return Console.print(usage)
      Console.print(perform(edit job, command, next))
      print_status(job)
    })
  }

  if job.is_ready() { 0 } else { 1 }
}
