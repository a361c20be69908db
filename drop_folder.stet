// Reads scans from the scanner's drop folder, where each is a new file whose name ends in .label.

pub module

must only panic explicitly

import grants
import io
import system
import ./feeders { Scan, Scanner }

// This is more than any barcode holds. It keeps a stray file from filling the station's memory.
const max_scan_bytes = 8192
const line_ending = ascii_set("\r\n")

pub unique type DropFolder {
  folder: grants.Readable,
  // A name is never forgotten, or a folder that looked empty for a moment, as a share does when
  // it's unmounted, would offer all of its old scans again.
  used_names: Set<Text>,
  // A scan that's renamed, as to mark it as done, is still the same scan.
  used_files: Set<Fingerprint>,
  // The folder that the last check listed, or none if it couldn't tell.
  last_listed: io.Stat?,
}

// What a rename leaves alone. The inode isn't enough, since a removed file's is given out again,
// and the device is left out, since a share may get another each time it's mounted.
data Fingerprint { inode: Int, size: Int, modified: (Int, Int) }

// A file that no earlier check has seen. It has no `stat` if it went away after it was listed.
data NewFile { name: Text, stat: io.Stat? }

// `folder` is the only place that it can read. The scans that are already there are never used,
// since they may be of any reel.
pub fn DropFolder.open(take folder: grants.Readable) -> DropFolder fails io.Error uses files.read {
  claim if succeeds {
    any scan_names returned names { names.all(name => result.used_names.has(name)) }
  }

  var drop_folder = DropFolder { folder, used_names: Set(), used_files: Set(), last_listed: none }
  _ = drop_folder.use_up_new_scans()
  drop_folder
}

pub DropFolder is Scanner {
  fn take_scans(edit self) -> Scanner.take_scans uses files.read {
    // No file is read twice, or after a check that couldn't list the folder.
    claim before grants.Readable.read(_, name) {
      not (old @used_names).has(name) and old @last_listed is not none
    }

    claim every name in old @used_names { @used_names.has(name) }
    claim every scan_names returned names { names.all(name => @used_names.has(name)) }
    claim @last_listed is none or scan_names returned _
    claim if result is :scanned(scans) {
      every scan in scans { was_read(scan) }
    }

    scans = @read_new_scans() catch error {
      return if error.reason is :canceled { :canceled } else { :failed(error) }
    }

    :scanned(scans)
  }
}

fn DropFolder.read_new_scans(edit self) -> List<Scan> fails io.Error {
  claim if succeeds {
    every scan in result { was_read(scan) }
  }

  // All are used up before any is read, so that one bad file doesn't leave the rest for later.
  listed_before = @last_listed
  new_files = @use_up_new_scans()

  // Unless the last check listed this same folder, these may be the scans that were meant for it.
  if not is_same_folder(listed_before, @last_listed) { return [] }
  new_files.map(file => read_scan(@folder, file))
}

fn read_scan(folder: grants.Readable, file: NewFile) -> Scan fails io.Error {
  stat = file.stat else fail io.Error { path: file.name, reason: :missing }
  contents = read_ordinary_file(folder, file.name, stat.kind)

  // Otherwise the contents may be those of a link or a used scan that has taken its name.
  if folder.stat(file.name) != stat { fail io.Error { path: file.name, reason: :changed } }
  Scan { label: contents.trim_chars(line_ending), time: stat.modified.moment() }
}

// A symbolic link has its own time and inode, so it would make any old scan look new.
fn read_ordinary_file(folder: grants.Readable, name: Str, kind: system.FileKind) -> List<u8>
    fails io.Error {
  match kind {
    :file => folder.read(name, max_scan_bytes)
    :link => fail io.Error { path: name, reason: :link }
    :folder => fail io.Error { path: name, reason: :is_folder }
    else => fail io.Error { path: name, reason: :not_file }
  }
}

fn DropFolder.use_up_new_scans(edit self) -> List<NewFile> fails io.Error {
  @last_listed = none
  folder_before = @folder.stat(".")
  new_names = scan_names(@folder).filter(name => not @used_names.has(name))
  @used_names.extend(new_names)
  unseen = use_up_files(edit @used_files, @folder, new_names)

  // If another folder took its place meanwhile, there's no telling which of the two was listed.
  if is_same_folder(folder_before, @folder.stat(".")) { @last_listed = folder_before }
  unseen
}

// Returns the files that haven't been used under another name.
fn use_up_files(
  edit used: Set<Fingerprint>,
  folder: grants.Readable,
  names: [Text],
) -> List<NewFile> fails io.Error {
  claim if succeeds {
    every file in result { names.has(file.name) }
  }

  var unseen = List<NewFile>(), files = List<Fingerprint>()
  for name in names {
    // A file that has just gone may have been a new scan, so it's left for reading it to fail.
    found = folder.stat(name)
    if found is some(stat) {
      file = fingerprint_of(stat)
      if used.has(file) { continue }
      files.push(file)
    }

    unseen.push(NewFile { name, stat: found })
  }

  // They're added last, so that on a disk without inodes one new scan can't hide another.
  used.extend(files)
  unseen
}

fn scan_names(folder: grants.Readable) -> List<Text> fails io.Error {
  folder.list_names(".").filter(name => name.ends_with(".label"))
}

fn fingerprint_of(stat: io.Stat) -> Fingerprint {
  modified = (stat.modified.seconds, stat.modified.subsecond_nanos)
  Fingerprint { inode: stat.inode, size: stat.size, modified }
}

fn is_same_folder(a: io.Stat?, b: io.Stat?) -> Bool {
  a is some(first) and b is some(second) and first.is_same_file(second)
}

// One of the folder's ordinary files was written at this time, and held this label with nothing
// else but its line ending. That's spelled out again here, so that a slip in `line_ending` can't
// change the claim too.
spec fn was_read(scan: Scan) -> Bool {
  any grants.Readable.read(_, name) returned contents {
    scan.label == contents.trim_chars(ascii_set("\r\n"))
      and any grants.Readable.stat(_, dated) returned some(stat) {
        dated == name and stat.kind is :file and scan.time == stat.modified.moment()
      }
  }
}
