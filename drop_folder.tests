import file_details
import system { Disk, FakeDisk, FileTime, Fs }
import tasks
import unix { FileControl, FileInfo }

with Fs, Disk, FileInfo, FileControl = FakeDisk.new()

fn open_folder() -> DropFolder { DropFolder.open(grants.readable("scans")) }

fn drop(name: Str, contents: Str) { Fs.write_file("scans/{name}", contents) }

// Returns none if the scans can't be read.
fn take_from(edit folder: DropFolder) -> List<Text>? {
  :scanned(scans) = (with Scanner = edit folder { Scanner.take_scans() }) else return none
  scans.map(scan => scan.label.utf8_lossy())
}

// An empty folder takes the drop folder's place, as when a share is unmounted.
fn unmount() {
  io.rename("scans", "away")
  io.make_folders("scans")
}

fn mount() {
  _ = io.remove_folder_if_empty("scans")
  io.rename("away", "scans")
}

test "each new scan is given once, and none from before the folder was opened" {
  drop("5.label", "old")
  var folder = open_folder()
  expect take_from(edit folder) == []

  drop("1.label", "first\r\n")
  drop("9.label", "second\n")
  expect take_from(edit folder) == ["first", "second"]
  expect take_from(edit folder) == []
}

test "each scan has the time when its file was written" {
  io.make_folders("scans")
  var folder = open_folder(), written = List<Scan>()
  for (name, time) in [("1", Clock.now() - 1h), ("2", Clock.now() + 1us)] {
    drop("{name}.label", name)
    file_details.set_times("scans/{name}.label", FileTime.of(time), FileTime.from_seconds(0))
    written.push(Scan { label: name.bytes, time })
  }

  expect (with Scanner = edit folder { Scanner.take_scans() }) == :scanned(written)
}

test "a file isn't a scan until it's given a scan's name" {
  drop("1.label.tmp", "half")
  var folder = open_folder()
  drop("2.label.tmp", "half")
  expect take_from(edit folder) == []

  drop("1.label", "whole")
  expect take_from(edit folder) == ["whole"]
}

test "an old scan that goes away and comes back isn't new" {
  drop("notes.txt", "")
  drop("1.label", "old")
  var folder = open_folder()
  io.remove("scans/1.label")
  expect take_from(edit folder) == []

  drop("1.label", "old")
  expect take_from(edit folder) == []
}

test "a scan that's renamed isn't new" {
  drop("0.label", "old")
  var folder = open_folder()
  drop("1.label", "used")
  expect take_from(edit folder) == ["used"]

  name = each("0.label", "1.label")
  io.rename("scans/{name}", "scans/done-{name}")
  expect take_from(edit folder) == []
}

fn append(name: Str, contents: Str) { file_details.append("scans/{name}", contents, 0o644) }

test "a scan that was unfinished at a check or the opening is never given once it's renamed" {
  io.make_folders("scans")
  var folder = open_folder()
  (beginning, rest) = each(("", "label\n"), ("lab", "el"), ("label", "\n"), ("label\r", "\n"))
  drop("1.label", beginning)
  if each(true, false) { folder = open_folder() } else { _ = take_from(edit folder) }

  append("1.label", rest)
  io.rename("scans/1.label", "scans/done-1.label")

  // It might be a wrong reel's scan that got the same inode, so one beside it doesn't count either.
  if each(false, true) { drop("2.label", "beside it") }
  expect take_from(edit folder) == []

  drop("3.label", "new")
  expect take_from(edit folder) == ["new"]
}

test "a scan whose size was set before it was written is never given once it's renamed" {
  io.make_folders("scans")
  var folder = open_folder()
  drop("1.label", "lab\0\0\0")
  _ = take_from(edit folder)

  _ = tasks.sleep(1s)
  drop("1.label", "label\n")
  io.rename("scans/1.label", "scans/done-1.label")
  expect take_from(edit folder) == []
}

test "a scan that the next check finds finished can be renamed at no cost" {
  io.make_folders("scans")
  var folder = open_folder()
  drop("1.label", each("", "lab"))
  _ = take_from(edit folder)

  append("1.label", each("el", "el\n"))
  drop("2.label", "second")
  expect take_from(edit folder) == ["second"]

  io.rename("scans/1.label", "scans/done-1.label")
  drop("3.label", "third")
  expect take_from(edit folder) == ["third"]
}

fn link(name: Str, target: Str) {
  file_details.make_symlink_below(io.Folder.open_to_edit("scans"), name, target)
}

test "a symbolic link fails one check, whatever it points to" {
  drop("old.label", "old")
  drop("unseen.tmp", "unseen")
  var folder = open_folder()
  drop("used.label", "used")
  expect take_from(edit folder) == ["used"]

  link("1.label", each("old.label", "used.label", "unseen.tmp", "missing", "1.label"))
  expect (with Scanner = edit folder { Scanner.take_scans() })
    == :failed(io.Error { path: "1.label", reason: :link })

  drop("2.label", "new")
  expect take_from(edit folder) == ["new"]
}

test "whenever an old scan or a link to it takes a new scan's name, it's never given" {
  drop("0.label", "old")
  link("link.tmp", "0.label")
  var folder = open_folder()
  drop("1.label", "new")
  intruder = each("link.tmp", "0.label")
  (given, _) = simulate(
    only: [:slow],
    () => tasks.all(
      () => take_from(edit folder),
      () => io.rename("scans/{intruder}", "scans/1.label"),
    ),
  )

  expect given is none or given == [] or given == ["new"]
}

test "a file that's too large fails one check, and uses up the scans beside it" {
  drop("0.label", "old")
  var folder = open_folder()
  drop("1.label", "x".repeat(8193))
  drop("2.label", "beside it")
  expect take_from(edit folder) is none

  drop("3.label", "x".repeat(8192))
  expect take_from(edit folder) == ["x".repeat(8192)]
}

test "a scan that was waiting when the folder couldn't be listed is never given" {
  drop("0.label", "old")
  var folder = open_folder()
  drop("1.label", "missed")
  io.rename("scans", "away")
  for _ in 0..each(1, 2) { expect take_from(edit folder) is none }

  io.rename("away", "scans")
  expect take_from(edit folder) == []

  drop("2.label", "new")
  expect take_from(edit folder) == ["new"]
}

test "a scan that was waiting while another folder stood in is never given" {
  io.make_folders("scans")
  var folder = open_folder()
  drop("1.label", "missed")
  unmount()
  expect take_from(edit folder) == []

  mount()
  expect take_from(edit folder) == []

  drop("2.label", "new")
  expect take_from(edit folder) == ["new"]
}

test "a scan is never given late because the folder went away during its check" {
  io.make_folders("scans")
  var folder = open_folder()
  drop("1.label", "missed")
  simulate(replay: "slow(Fs.list, 1, 2s)", () => {
    _ = tasks.all(
      () => { expect take_from(edit folder) == [] },
      () => {
        _ = tasks.sleep(1s)
        unmount()
      },
    )
  })

  mount()
  expect take_from(edit folder) == []
}

// Runs `work` with each of its calls held up in turn, while the share is mounted or unmounted. The
// share is mounted afterward.
fn while_share_changes<T: Owned, E>(is_mounted: Bool, work: fn() -> T fails E) -> T {
  (outcome, _) = simulate(
    only: [:slow],
    () => tasks.all(
      () => work(),
      () => {
        if is_mounted { unmount() } else { mount() }
      },
    ),
  )

  if is_mounted { mount() }
  outcome
}

test "whenever the share comes or goes during a check, no scan is left for the next" {
  io.make_folders("scans")
  var folder = open_folder()
  drop("1.label", "missed")
  is_mounted = each(true, false)
  if not is_mounted { unmount() }
  _ = while_share_changes(is_mounted, () => take_from(edit folder))
  expect take_from(edit folder) == []

  drop("2.label", "new")
  expect take_from(edit folder) == ["new"]
}

test "whenever the share comes or goes while it's opened, no old scan is given" {
  drop("1.label", "old")
  is_mounted = each(true, false)
  if not is_mounted { unmount() }

  // For a moment there's no folder at all, and then it can't be opened.
  var folder = while_share_changes(is_mounted, () => open_folder()) catch _ { return }
  expect take_from(edit folder) == []

  drop("2.label", "new")
  expect take_from(edit folder) == ["new"]
}

test "a folder that's missing can't be opened" {
  expect open_folder() fails io.Error { reason: :missing, .. }
}

test "no scan is given twice, whatever the disk does" {
  drop("old.label", "old")
  var folder = open_folder(), given = List<Text>()
  simulate(() => {
    for number in 1..=3 {
      drop("{number}.label", "{number}")
      if take_from(edit folder) is some(labels) { given.extend(labels) }
    }
  })

  expect Set.of(given).size == given.size and not given.has("old")
}

// What the scanner, the station and whoever tidies the folder may do, in any order. A file is
// picked by its position among those that the tidier may touch.
type Step =
  | scan
  | scan_in_two_steps
  | check
  | reopen
  | rename(Size)
  | remove(Size)
  | put_away(Size)
  | put_back
  | hard_link(Size)
  | symbolic_link(Size)

// Each is the same size and is made at the same time, so only being another file sets it apart.
fn label_for(step_number: Int) -> Text { step_number.zero_pad(6) }

fn pick_from(edit paths: List<Text>, position: Size) -> Text? {
  if paths.is_empty() { none } else { paths.remove(position % paths.size) }
}

test "a check gives just the scans since the last, whatever is done with the used ones" (
  steps: List<Step>,
) {
  io.make_folders("scans/done")
  var folder = open_folder()
  var waiting = List<Int>(), used = List<Text>(), put_away = List<Text>()
  var has_new_link = false
  for number, step in steps + [:check] {
    name = "{number}.label"
    match step {
      :scan => {
        drop(name, label_for(number))
        waiting.push(number)
      }
      :scan_in_two_steps => {
        drop("scan.tmp", label_for(number))
        io.rename("scans/scan.tmp", "scans/{name}")
        waiting.push(number)
      }
      :check | :reopen => {
        if step is :reopen {
          folder = open_folder()
          put_away.clear()  // The new one has never seen these.
        } else if has_new_link {
          expect take_from(edit folder) is none
        } else {
          expect take_from(edit folder)?.sorted() == waiting.map(scan => label_for(scan))
        }

        used.extend(replace(edit waiting, []).map(scan => "{scan}.label"))
        has_new_link = false
      }
      :rename(position) => {
        io.rename("scans/{pick_from(edit used, position) else continue}", "scans/{name}")
        used.push(name)
      }
      :remove(position) => io.remove("scans/{pick_from(edit used, position) else continue}")
      :put_away(position) => {
        io.rename("scans/{pick_from(edit used, position) else continue}", "scans/done/{name}")
        put_away.push(name)
      }
      :put_back => {
        io.rename("scans/done/{put_away.pop() else continue}", "scans/{name}")
        used.push(name)
      }
      :hard_link(position) => {
        target = pick_from(edit used, position) else continue
        file_details.make_hard_link("scans/{target}", "scans/{name}")
        used.extend([target, name])
      }
      :symbolic_link(position) => {
        target = pick_from(edit used, position) else continue
        link(name, target)
        used.push(target)
        has_new_link = true
      }
    }
  }
}

// A call that's lost before it reaches the folder is the job's to notice, in tests/scanning.tests.
test "whatever the disk does in a check, its scan is never given later under another name" {
  io.make_folders("scans")
  var folder = open_folder()
  drop("1.label", "lab")
  _ = simulate(() => folder.read_new_scans() catch _ { [] })
  if each(false, true) { append("1.label", "el\n") }
  if each(false, true) { _ = take_from(edit folder) }

  io.rename("scans/1.label", "scans/done-1.label")
  expect take_from(edit folder) == []
}

test "a scan that's renamed while the folder is being opened is never given" {
  drop("1.label", "old")
  (opened, _) = simulate(
    only: [:slow],
    () => tasks.all(() => open_folder(), () => io.rename("scans/1.label", "scans/done-1.label")),
  )

  var folder = opened
  expect take_from(edit folder) == []
}

// What may happen while a slow scanner writes. A file is picked by its position among them all.
type SlowStep =
  | begin(Progress)
  | finish(Size)
  | check
  | reopen
  | rename(Size)
  | remove_and_scan(Size)

type Progress = nothing | half | label_only | whole

data ScanFile {
  name: Text,
  contents: Text,
  rest: Text,
  is_used: Bool = false,
  was_unfinished_when_used: Bool = false,
}

// The labels' sizes go up and down, and some have no line ending.
fn scan_file(number: Int, progress: Progress) -> ScanFile {
  label = "{number};{"x".repeat(number % 5)};"
  whole = label + ["\n", "", "\r\n"][number % 3]
  size = match progress {
    :nothing => 0
    :half => label.size / 2
    :label_only => label.size
    :whole => whole.size
  }

  ScanFile { name: "{number}.label", contents: whole[..size], rest: whole[size..] }
}

test "however slowly scans are written, a check gives all the new ones or, if in doubt, none" (
  steps: List<SlowStep>,
) {
  io.make_folders("scans")
  var folder = open_folder(), files = List<ScanFile>(), is_in_doubt = false
  for number, step in steps + [:check] {
    _ = tasks.sleep(1s)
    match step {
      :begin(progress) => {
        file = scan_file(number, progress)
        drop(file.name, file.contents)
        files.push(file)
      }
      :finish(position) if not files.is_empty() => {
        edit file = files[position % files.size]
        if not file.rest.is_empty() { append(file.name, file.rest) }
        file.contents += replace(edit file.rest, "")
      }
      :rename(position) | :remove_and_scan(position) if not files.is_empty() => {
        edit file = files[position % files.size]
        is_in_doubt = is_in_doubt or file.was_unfinished_when_used
        io.rename("scans/{file.name}", "scans/{number}.label")
        file.name = "{number}.label"

        // Writing over the renamed file is how a new scan gets a removed one's inode here.
        if step is :remove_and_scan(_) {
          was_unfinished_when_used = file.was_unfinished_when_used
          file = ScanFile { ..scan_file(number, :whole), was_unfinished_when_used }
          drop(file.name, file.contents)
        }
      }
      :check | :reopen => {
        if step is :reopen {
          folder = open_folder()
        } else {
          waiting = files.filter(file => not file.is_used).map(file => Text(file.contents.trim()))
          given = take_from(edit folder)?.sorted()
          expect given == waiting.sorted() or (is_in_doubt and given == [])
        }

        is_in_doubt = false
        for edit file in files {
          if not file.is_used { file.was_unfinished_when_used = not file.rest.is_empty() }
          file.is_used = true
        }
      }
      else => {}
    }
  }
}
