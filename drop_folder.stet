// Reads scans from the scanner's drop folder, where each is a new file whose name ends in .label.

pub module

must only panic explicitly

import grants
import io
import system
import ./feeders { Scan, Scanner }
import ./used_scans { Beginning, UsedScans }

// This is more than any barcode holds. It keeps a stray file from filling the station's memory.
const max_scan_bytes = 8192
const line_ending = ascii_set("\r\n")

// A writer may set a file's size first, and then the rest of it reads as zeros.
const unwritten = ascii_set("\0")

pub unique type DropFolder {
  folder: grants.Readable,
  used: UsedScans,
  // The folder that the last check listed, or none if it couldn't tell.
  last_listed: io.Stat?,
}

// A file that no check has seen as it is now, and how the last used file with its inode began.
data NewFile { name: Text, stat: io.Stat, earlier_beginning: Beginning? }

// `folder` is the only place that it can read. The scans that are already there are never used,
// since they may be of any reel. Open it again if it's remade or restored, since that can't always
// be noticed, and its old scans would then look new.
pub fn DropFolder.open(take folder: grants.Readable) -> DropFolder fails io.Error uses files.read {
  claim if succeeds {
    any scan_names returned names { names.all(name => result.used.names.has(name)) }
  }

  var drop_folder = DropFolder { folder, used: UsedScans.new(), last_listed: none }
  _ = drop_folder.use_up_new_scans()
  drop_folder
}

pub DropFolder is Scanner {
  fn take_scans(edit self) -> Scanner.take_scans uses files.read {
    // No name gives a scan twice, or after a check that couldn't list the folder.
    claim if result is :scanned(scans) {
      every scan in scans {
        was_read(scan, old @used.names) and old @last_listed is not none
      }
    }

    claim every name in old @used.names { @used.names.has(name) }
    claim every scan_names returned names { names.all(name => @used.names.has(name)) }
    claim @last_listed is none or scan_names returned _

    scans = @read_new_scans() catch error {
      return if error.reason is :canceled { :canceled } else { :failed(error) }
    }

    :scanned(scans)
  }
}

fn DropFolder.read_new_scans(edit self) -> List<Scan> fails io.Error {
  claim if succeeds {
    every scan in result { was_read(scan, old @used.names) }
  }

  // All are used up before any is given, so that one bad file doesn't leave the rest for later.
  listed_before = @last_listed
  new_files = @use_up_new_scans()

  // Unless the last check listed this same folder, these may be the scans that were meant for it.
  if not is_same_folder(listed_before, @last_listed) { return [] }
  scans = new_files.filter_map(file => read_scan(@folder, file))

  // A file that's in doubt can't just be passed over, since it may be a wrong reel's new scan.
  if scans.size < new_files.size { [] } else { scans }
}

// Returns none if the file may be a used scan that has been written further since.
fn read_scan(folder: grants.Readable, file: NewFile) -> Scan? fails io.Error {
  claim if succeeds and result is some(scan) { was_read_from(scan, file.name) }

  contents = read_ordinary_file(folder, file.name, file.stat.kind)

  // Otherwise the contents may be those of a link or a used scan that has taken its name.
  if folder.stat(file.name) != file.stat { fail io.Error { path: file.name, reason: :changed } }
  if file.earlier_beginning is some(beginning) and beginning.may_have_grown_into(contents) {
    return none
  }

  Scan { label: contents.trim_chars(line_ending), time: file.stat.modified.moment() }
}

// A symbolic link has its own time and inode, so it would make any old scan look new.
fn read_ordinary_file(folder: grants.Readable, name: Str, kind: system.FileKind) -> List<u8>
    fails io.Error {
  match kind {
    :file => folder.read(name, max_scan_bytes)
    :link => fail io.Error { path: name, reason: :link }
    :folder => fail io.Error { path: name, reason: :is_folder }
    else => fail io.Error { path: name, reason: :not_file }
  }
}

fn DropFolder.use_up_new_scans(edit self) -> List<NewFile> fails io.Error {
  claim if succeeds {
    every file in result { not (old @used.names).has(file.name) }
  }

  @last_listed = none
  folder_before = @folder.stat(".")
  names = @used.add_names(scan_names(@folder))
  @look_again(names.unsettled)
  found = look_up(@folder, names.new)
  new_files = @use_up_files(found)

  // A file that has just gone may be back under another name. And if another folder took this one's
  // place meanwhile, there's no telling which of the two was listed.
  if found.size == names.new.size and is_same_folder(folder_before, @folder.stat(".")) {
    @last_listed = folder_before
  }

  new_files
}

// Leaves out the names that have gone since they were listed.
fn look_up(folder: grants.Readable, names: [Text]) -> List<io.Entry> fails io.Error {
  claim if succeeds {
    every entry in result { names.has(entry.name) }
  }

  var entries = List<io.Entry>()
  for name in names {
    if folder.stat(name) is some(stat) { entries.push(io.Entry { name, stat }) }
  }

  entries
}

// Returns the files that haven't been used just as they are, under any name.
fn DropFolder.use_up_files(edit self, entries: [io.Entry]) -> List<NewFile> {
  claim every file in result {
    any entry in entries { entry.name == file.name }
  }

  var new_files = List<NewFile>()
  for entry in @used.sift(entries) {
    earlier_beginning = @used.beginning_at(entry.stat.inode)
    new_files.push(NewFile { name: entry.name, stat: entry.stat, earlier_beginning })
    @used.add_file(entry, read_beginning(@folder, entry))
  }

  new_files
}

// Records what has become of these used scans, which may have been finished since their check.
fn DropFolder.look_again(edit self, names: [Text]) fails io.Error {
  for entry in @used.sift(look_up(@folder, names)) {
    @used.add_file(entry, read_beginning(@folder, entry))
  }
}

// Returns what had been written when the file was looked up, or none if it can't grow into a scan.
fn read_beginning(folder: grants.Readable, entry: io.Entry) -> Beginning? {
  if entry.stat.kind is not :file or not (0 <= entry.stat.size <= max_scan_bytes) { return none }

  contents = folder.read(entry.name, max_scan_bytes) catch _ { return :unreadable }
  :written(contents.first_items(entry.stat.size).trim_end_chars(unwritten))
}

fn scan_names(folder: grants.Readable) -> List<Text> fails io.Error {
  folder.list_names(".").filter(name => name.ends_with(".label"))
}

// A folder that's deleted and made again may have the same inode, and so pass for the old one.
fn is_same_folder(a: io.Stat?, b: io.Stat?) -> Bool {
  a is some(first) and b is some(second) and first.is_same_file(second)
}

spec fn was_read(scan: Scan, used_names: Set<Text>) -> Bool {
  any grants.Readable.read(_, name) returned _ {
    not used_names.has(name) and was_read_from(scan, name)
  }
}

// An ordinary file of this name was written at this time, and held this label with nothing else but
// its line ending. That's spelled out again here, so that a slip in `line_ending` can't change the
// claim too.
spec fn was_read_from(scan: Scan, name: Str) -> Bool {
  (any grants.Readable.read(_, opened) returned contents {
    opened == name and scan.label == contents.trim_chars(ascii_set("\r\n"))
  })
    and any grants.Readable.stat(_, dated) returned some(stat) {
      dated == name and stat.kind is :file and scan.time == stat.modified.moment()
    }
}
