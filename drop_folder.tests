// Examples of what a check is given. tests/tidied_scans.tests and tests/slow_scans.tests draw more.

import file_details
import system { Disk, FakeDisk, FileTime, Fs }
import tasks
import unix { FileControl, FileInfo }
import ./tests/fake_folder {
  append, drop, link, mount, open_empty_folder, open_folder, take_from, unmount,
  while_share_changes,
}

with Fs, Disk, FileInfo, FileControl = FakeDisk.new()

test "each new scan is given once, and none from before the folder was opened" {
  drop("5.label", "old")
  var folder = open_folder()
  expect take_from(edit folder) == []

  drop("1.label", "first\r\n")
  drop("9.label", "second\n")
  expect take_from(edit folder) == ["first", "second"]
  expect take_from(edit folder) == []
}

test "each scan has the time when its file was written" {
  var folder = open_empty_folder(), written = List<Scan>()
  for (name, time) in [("1", Clock.now() - 1h), ("2", Clock.now() + 1us)] {
    drop("{name}.label", name)
    file_details.set_times("scans/{name}.label", FileTime.of(time), FileTime.from_seconds(0))
    written.push(Scan { label: name.bytes, time })
  }

  expect (with Scanner = edit folder { Scanner.take_scans() }) == :scanned(written)
}

test "a file isn't a scan until it's given a scan's name" {
  drop("1.label.tmp", "half")
  var folder = open_folder()
  drop("2.label.tmp", "half")
  expect take_from(edit folder) == []

  drop("1.label", "whole")
  expect take_from(edit folder) == ["whole"]
}

test "an old scan that goes away and comes back isn't new" {
  drop("notes.txt", "")
  drop("1.label", "old")
  var folder = open_folder()
  io.remove("scans/1.label")
  expect take_from(edit folder) == []

  drop("1.label", "old")
  expect take_from(edit folder) == []
}

test "a scan that's renamed isn't new" {
  drop("0.label", "old")
  var folder = open_folder()
  drop("1.label", "used")
  expect take_from(edit folder) == ["used"]

  name = each("0.label", "1.label")
  io.rename("scans/{name}", "scans/done-{name}")
  expect take_from(edit folder) == []
}

test "a scan that was unfinished at a check or the opening is never given once it's renamed" {
  var folder = open_empty_folder()
  (beginning, rest) = each(("", "label\n"), ("lab", "el"), ("label", "\n"), ("label\r", "\n"))
  drop("1.label", beginning)
  if each(true, false) { folder = open_folder() } else { _ = take_from(edit folder) }

  append("1.label", rest)
  io.rename("scans/1.label", "scans/done-1.label")

  // It might be a wrong reel's scan that got the same inode, so one beside it doesn't count either.
  if each(false, true) { drop("2.label", "beside it") }
  expect take_from(edit folder) == []

  drop("3.label", "new")
  expect take_from(edit folder) == ["new"]
}

test "a scan whose size was set before it was written is never given once it's renamed" {
  var folder = open_empty_folder()
  drop("1.label", "lab\0\0\0")
  _ = take_from(edit folder)

  _ = tasks.sleep(1s)
  drop("1.label", "label\n")
  io.rename("scans/1.label", "scans/done-1.label")
  expect take_from(edit folder) == []
}

test "a scan that the next check finds finished can be renamed at no cost" {
  var folder = open_empty_folder()
  drop("1.label", each("", "lab"))
  _ = take_from(edit folder)

  append("1.label", each("el", "el\n"))
  drop("2.label", "second")
  expect take_from(edit folder) == ["second"]

  io.rename("scans/1.label", "scans/done-1.label")
  drop("3.label", "third")
  expect take_from(edit folder) == ["third"]
}

test "a symbolic link fails one check, whatever it points to" {
  drop("old.label", "old")
  drop("unseen.tmp", "unseen")
  var folder = open_folder()
  drop("used.label", "used")
  expect take_from(edit folder) == ["used"]

  link("1.label", each("old.label", "used.label", "unseen.tmp", "missing", "1.label"))
  expect (with Scanner = edit folder { Scanner.take_scans() })
    == :failed(io.Error { path: "1.label", reason: :link })

  drop("2.label", "new")
  expect take_from(edit folder) == ["new"]
}

test "whenever an old scan or a link to it takes a new scan's name, it's never given" {
  drop("0.label", "old")
  link("link.tmp", "0.label")
  var folder = open_folder()
  drop("1.label", "new")
  intruder = each("link.tmp", "0.label")
  (given, _) = simulate(
    only: [:slow],
    () => tasks.all(
      () => take_from(edit folder),
      () => io.rename("scans/{intruder}", "scans/1.label"),
    ),
  )

  expect given is none or given == [] or given == ["new"]
}

test "a file that's too large fails one check, and uses up the scans beside it" {
  drop("0.label", "old")
  var folder = open_folder()
  drop("1.label", "x".repeat(8193))
  drop("2.label", "beside it")
  expect take_from(edit folder) is none

  drop("3.label", "x".repeat(8192))
  expect take_from(edit folder) == ["x".repeat(8192)]
}

test "a scan that was waiting when the folder couldn't be listed is never given" {
  drop("0.label", "old")
  var folder = open_folder()
  drop("1.label", "missed")
  io.rename("scans", "away")
  for _ in 0..each(1, 2) { expect take_from(edit folder) is none }

  io.rename("away", "scans")
  expect take_from(edit folder) == []

  drop("2.label", "new")
  expect take_from(edit folder) == ["new"]
}

test "a scan that was waiting while another folder stood in is never given" {
  var folder = open_empty_folder()
  drop("1.label", "missed")
  unmount()
  expect take_from(edit folder) == []

  mount()
  expect take_from(edit folder) == []

  drop("2.label", "new")
  expect take_from(edit folder) == ["new"]
}

test "a scan is never given late because the folder went away during its check" {
  var folder = open_empty_folder()
  drop("1.label", "missed")
  simulate(replay: "slow(Fs.list, 1, 2s)", () => {
    _ = tasks.all(
      () => { expect take_from(edit folder) == [] },
      () => {
        _ = tasks.sleep(1s)
        unmount()
      },
    )
  })

  mount()
  expect take_from(edit folder) == []
}

test "whenever the share comes or goes during a check, no scan is left for the next" {
  var folder = open_empty_folder()
  drop("1.label", "missed")
  is_mounted = each(true, false)
  if not is_mounted { unmount() }
  _ = while_share_changes(is_mounted, () => take_from(edit folder))
  expect take_from(edit folder) == []

  drop("2.label", "new")
  expect take_from(edit folder) == ["new"]
}

test "whenever the share comes or goes while it's opened, no old scan is given" {
  drop("1.label", "old")
  is_mounted = each(true, false)
  if not is_mounted { unmount() }

  // For a moment there's no folder at all, and then it can't be opened.
  var folder = while_share_changes(is_mounted, () => open_folder()) catch _ { return }
  expect take_from(edit folder) == []

  drop("2.label", "new")
  expect take_from(edit folder) == ["new"]
}

test "a folder that's missing can't be opened" {
  expect open_folder() fails io.Error { reason: :missing, .. }
}

test "no scan is given twice, whatever the disk does" {
  drop("old.label", "old")
  var folder = open_folder(), given = List<Text>()
  simulate(() => {
    for number in 1..=3 {
      drop("{number}.label", "{number}")
      if take_from(edit folder) is some(labels) { given.extend(labels) }
    }
  })

  expect Set.of(given).size == given.size and not given.has("old")
}

// A call that's lost before it reaches the folder is the job's to notice, in tests/scanning.tests.
test "whatever the disk does in a check, its scan is never given later under another name" {
  var folder = open_empty_folder()
  drop("1.label", "lab")
  _ = simulate(() => folder.read_new_scans() catch _ { :in_doubt })
  if each(false, true) { append("1.label", "el\n") }
  if each(false, true) { _ = take_from(edit folder) }

  io.rename("scans/1.label", "scans/done-1.label")
  expect take_from(edit folder) == []
}

test "a scan that's renamed while the folder is being opened is never given" {
  drop("1.label", "old")
  (opened, _) = simulate(
    only: [:slow],
    () => tasks.all(() => open_folder(), () => io.rename("scans/1.label", "scans/done-1.label")),
  )

  var folder = opened
  expect take_from(edit folder) == []
}
