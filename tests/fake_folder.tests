// A drop folder named scans on a fake disk, and what the tests do to it.

import feeders { Scanner }
import file_details
import grants
import io
import system { Disk, FakeDisk, FileTime, Fs }
import tasks
import unix { FileControl, FileInfo }
import feeders/drop_folder { DropFolder }

with Fs, Disk, FileInfo, FileControl = FakeDisk.new()

pub fn open_folder() -> DropFolder { DropFolder.open(grants.readable("scans")) }

pub fn open_empty_folder() -> DropFolder {
  io.make_folders("scans")
  open_folder()
}

pub fn drop(name: Str, contents: Str) { Fs.write_file("scans/{name}", contents) }

pub fn drop_dated(name: Str, contents: Str, time: Moment) {
  drop(name, contents)
  file_details.set_times("scans/{name}", FileTime.of(time), FileTime.of(time))
}

pub fn append(name: Str, contents: Str) { file_details.append("scans/{name}", contents, 0o644) }

pub fn link(name: Str, target: Str) {
  file_details.make_symlink_below(io.Folder.open_to_edit("scans"), name, target)
}

// Returns none if the scans can't be read.
pub fn take_from(edit folder: DropFolder) -> List<Text>? {
  :scanned(scans) = (with Scanner = edit folder { Scanner.take_scans() }) else return none
  scans.map(scan => scan.label.utf8_lossy())
}

// An empty folder takes the drop folder's place, as when a share is unmounted.
pub fn unmount() {
  io.rename("scans", "away")
  io.make_folders("scans")
}

pub fn mount() {
  _ = io.remove_folder_if_empty("scans")
  io.rename("away", "scans")
}

// Runs `work` with each of its calls held up in turn, while the share is mounted or unmounted. The
// share is mounted afterward.
pub fn while_share_changes<T: Owned, E>(is_mounted: Bool, work: fn() -> T fails E) -> T {
  (outcome, _) = simulate(
    only: [:slow],
    () => tasks.all(
      () => work(),
      () => {
        if is_mounted { unmount() } else { mount() }
      },
    ),
  )

  if is_mounted { mount() }
  outcome
}
