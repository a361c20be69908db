// Reads scans from the scanner's drop folder, where each is a new file whose name ends in .label.

pub module

must only panic explicitly

import grants
import io
import system
import ./feeders { Scan, Scanner }
import ./used_scans { Beginning, UsedScans }

// This is more than any barcode holds. It keeps a stray file from filling the station's memory.
const max_scan_bytes = 8192
const line_ending = ascii_set("\r\n")

// A writer may set a file's size first, and then the rest of it reads as zeros.
const unwritten = ascii_set("\0")

pub unique type DropFolder { folder: grants.Readable, used: UsedScans, last_listing: Listing }

// A listing is whole if its check is sure to have used up every scan that was in this folder.
type Listing = whole(folder: io.Stat) | in_doubt

// A check is in doubt if any of its new files may be an old scan. It then gives no scan at all, and
// the operator scans again. Such a file can't just be passed over, since it may be a wrong reel's.
type Finding = scans(List<Scan>) | in_doubt

// A file that no check has seen as it is now, and how the last used file with its inode began.
data NewFile { name: Text, stat: io.Stat, earlier_beginning: Beginning? }

// `folder` is the only place that it can read. The scans that are already there are never used,
// since they may be of any reel. Open it again if it's remade or restored, since that can't always
// be noticed, and its old scans would then look new.
pub fn DropFolder.open(take folder: grants.Readable) -> DropFolder fails io.Error uses files.read {
  claim if succeeds {
    any scan_names returned names { names.all(name => result.used.names.has(name)) }
  }

  var drop_folder = DropFolder { folder, used: UsedScans.new(), last_listing: :in_doubt }
  _ = drop_folder.use_up_new_scans()
  drop_folder
}

pub DropFolder is Scanner {
  fn take_scans(edit self) -> Scanner.take_scans uses files.read {
    // No name gives a scan twice, or after a check that couldn't list the folder.
    claim if result is :scanned(scans) {
      every scan in scans {
        was_read(scan, old @used.names) and old @last_listing is :whole(_)
      }
    }

    claim every name in old @used.names { @used.names.has(name) }
    claim every scan_names returned names { names.all(name => @used.names.has(name)) }
    claim @last_listing is :in_doubt or scan_names returned _

    finding = @read_new_scans() catch error {
      return if error.reason is :canceled { :canceled } else { :failed(error) }
    }

    match finding {
      :scans(scans) => :scanned(scans)
      :in_doubt => :scanned([])
    }
  }
}

fn DropFolder.read_new_scans(edit self) -> Finding fails io.Error {
  claim if succeeds and result is :scans(scans) {
    every scan in scans { was_read(scan, old @used.names) }
  }

  // All are used up before any is given, so that one bad file doesn't leave the rest for later.
  listing_before = @last_listing
  new_files = @use_up_new_scans()

  // Unless the last check used up this same folder, these may be the scans that were meant for it.
  if not are_of_one_folder(listing_before, @last_listing) { return :in_doubt }
  read_scans(@folder, new_files)
}

// A folder that's deleted and made again may have the same inode, and so pass for the old one.
fn are_of_one_folder(a: Listing, b: Listing) -> Bool {
  a is :whole(first) and b is :whole(second) and first.is_same_file(second)
}

// Reads each new file for the second time. The first reading, in `read_beginning`, can't fail, so
// that every file is used up whatever becomes of the check. This one gives the label, so any
// trouble fails the check, even one that's in doubt already.
fn read_scans(folder: grants.Readable, files: [NewFile]) -> Finding fails io.Error {
  claim if succeeds and result is :scans(scans) {
    every scan in scans {
      any file in files { was_read_from(scan, file.name) }
    }
  }

  var scans = List<Scan>(), is_in_doubt = false
  for file in files {
    contents = read_ordinary_file(folder, file.name, file.stat.kind)

    // Otherwise the contents may be those of a link or a used scan that has taken its name.
    if folder.stat(file.name) != file.stat { fail io.Error { path: file.name, reason: :changed } }

    // It may be a used scan that has been written further since.
    if file.earlier_beginning is some(beginning) and beginning.may_have_grown_into(contents) {
      is_in_doubt = true
    }

    scans.push(Scan { label: contents.trim_chars(line_ending), time: file.stat.modified.moment() })
  }

  if is_in_doubt { :in_doubt } else { :scans(scans) }
}

// A symbolic link has its own time and inode, so it would make any old scan look new.
fn read_ordinary_file(folder: grants.Readable, name: Str, kind: system.FileKind) -> List<u8>
    fails io.Error {
  match kind {
    :file => folder.read(name, max_scan_bytes)
    :link => fail io.Error { path: name, reason: :link }
    :folder => fail io.Error { path: name, reason: :is_folder }
    else => fail io.Error { path: name, reason: :not_file }
  }
}

fn DropFolder.use_up_new_scans(edit self) -> List<NewFile> fails io.Error {
  claim if succeeds {
    every file in result { not (old @used.names).has(file.name) }
  }

  // This stands if any step fails.
  @last_listing = :in_doubt
  folder_before = @folder.stat(".")
  names = @used.add_names(scan_names(@folder))
  @look_again(names.unsettled)
  Found { entries, has_any_gone } = look_up(@folder, names.new)
  new_files = @use_up_files(entries)
  @last_listing = judge_listing(@folder, folder_before, has_any_gone)
  new_files
}

fn judge_listing(folder: grants.Readable, folder_before: io.Stat?, has_any_gone: Bool) -> Listing
    fails io.Error {
  // A file that has just gone may be back under another name.
  if has_any_gone { return :in_doubt }

  // If another folder took this one's place meanwhile, there's no telling which was listed.
  folder_after = folder.stat(".")
  if folder_before is some(before) and folder_after is some(after) and before.is_same_file(after) {
    :whole(before)
  } else {
    :in_doubt
  }
}

// The files that some listed names have, and whether any of them has gone since it was listed.
data Found { entries: List<io.Entry> = [], has_any_gone: Bool = false }

fn look_up(folder: grants.Readable, names: [Text]) -> Found fails io.Error {
  claim if succeeds {
    every entry in result.entries { names.has(entry.name) }
  }

  var found = Found {}
  for name in names {
    match folder.stat(name) {
      some(stat) => found.entries.push(io.Entry { name, stat })
      none => found.has_any_gone = true
    }
  }

  found
}

// Returns the files that haven't been used just as they are, under any name.
fn DropFolder.use_up_files(edit self, take entries: List<io.Entry>) -> List<NewFile> {
  claim every file in result {
    any entry in entries { entry.name == file.name }
  }

  var new_files = List<NewFile>()
  for entry in @used.sift(entries) {
    earlier_beginning = @used.beginning_at(entry.stat.inode)
    new_files.push(NewFile { name: entry.name, stat: entry.stat, earlier_beginning })
    @used.add_file(entry, read_beginning(@folder, entry))
  }

  new_files
}

// Records what has become of these used scans, which may have been finished since their check.
fn DropFolder.look_again(edit self, names: [Text]) fails io.Error {
  for entry in @used.sift(look_up(@folder, names).entries) {
    @used.add_file(entry, read_beginning(@folder, entry))
  }
}

// Returns what had been written when the file was looked up, or none if it can't grow into a scan.
fn read_beginning(folder: grants.Readable, entry: io.Entry) -> Beginning? {
  if entry.stat.kind is not :file or not (0 <= entry.stat.size <= max_scan_bytes) { return none }

  contents = folder.read(entry.name, max_scan_bytes) catch _ { return :unreadable }
  :written(contents.first_items(entry.stat.size).trim_end_chars(unwritten))
}

fn scan_names(folder: grants.Readable) -> List<Text> fails io.Error {
  folder.list_names(".").filter(name => name.ends_with(".label"))
}

spec fn was_read(scan: Scan, used_names: Set<Text>) -> Bool {
  any grants.Readable.read(_, name) returned _ {
    not used_names.has(name) and was_read_from(scan, name)
  }
}

// An ordinary file of this name was written at this time, and held this label with nothing else but
// its line ending. That's spelled out again here, so that a slip in `line_ending` can't change the
// claim too.
spec fn was_read_from(scan: Scan, name: Str) -> Bool {
  (any grants.Readable.read(_, opened) returned contents {
    opened == name and scan.label == contents.trim_chars(ascii_set("\r\n"))
  })
    and any grants.Readable.stat(_, dated) returned some(stat) {
      dated == name and stat.kind is :file and scan.time == stat.modified.moment()
    }
}
