// Remembers the scans that a drop folder's checks have used, so that none passes a second check.
//
// A used scan can turn up again in three ways, and there's a record for each:
// - Under its own name, it's in `names`, and so it isn't new.
// - Under another name, it's in `files`, and so it isn't new either.
// - If it was unfinished at its check, it may also have grown. Then it only starts with one of the
//   `beginnings`, as a new scan might too, and so its check is in doubt.
//
// To keep that doubt rare, the next check looks again at the `unsettled_names`. A scan that it
// finds finished goes into `files` as it is now, and is then known for sure under any name.

must only panic explicitly

import io

internal type UsedScans {
  // A name is never forgotten, or a folder that looked empty for a moment, as a share does when
  // it's unmounted, would offer all of its old scans again.
  pub readonly names: Set<Text> = Set(),
  files: Set<Fingerprint> = Set(),
  // How the last used file with each inode began.
  beginnings: Map<Int, Beginning> = Map(),
  // The used names whose files weren't found, or weren't known to be finished.
  unsettled_names: Set<Text> = Set(),
}

// What a rename leaves alone. The inode isn't enough, since a removed file's is given out again,
// and the device is left out, since a share may get another each time it's mounted.
data Fingerprint { inode: Int, size: Int, modified: (Int, Int) }

// What had been written to a file when it was used.
internal type Beginning = written(List<u8>) | unreadable

internal fn Beginning.may_have_grown_into(self, contents: [u8]) -> Bool {
  match self {
    :written(bytes) => contents.size > bytes.size and contents.starts_with(bytes)
    :unreadable => not contents.is_empty()
  }
}

fn Beginning.is_finished(self) -> Bool { self is :written(bytes) and bytes.ends_with("\n") }

// The listed names whose files have to be looked up.
internal data NamesToLookUp { new: List<Text>, unsettled: List<Text> }

internal fn UsedScans.new() -> UsedScans { UsedScans {} }

// Uses up the names that a check has listed. Each new one is unsettled until its file is found.
internal fn UsedScans.add_names(edit self, listed: [Text]) -> NamesToLookUp {
  unsettled = listed.filter(name => @unsettled_names.has(name))
  new = listed.filter(name => not @names.has(name))
  @names.extend(new)
  @unsettled_names.extend(new)
  NamesToLookUp { new, unsettled }
}

// Settles the names of the files that were found, and returns the ones to pass to `add_file`, which
// are those that haven't been used just as they are. They're all picked before any is added, so
// that on a disk without inodes one new scan can't hide another.
internal fn UsedScans.sift(edit self, take found: List<io.Entry>) -> List<io.Entry> {
  for entry in found { @unsettled_names.swap_remove(entry.name) }
  found.retain(entry => not @files.has(fingerprint_of(entry.stat)))
  found
}

// Uses up a file. It has no beginning if it can't grow into a scan.
internal fn UsedScans.add_file(edit self, entry: io.Entry, take beginning: Beginning?) {
  @files.add(fingerprint_of(entry.stat))
  if beginning is some(known) {
    if not known.is_finished() { @unsettled_names.add(entry.name) }
    @beginnings[entry.stat.inode] = known
  } else {
    @beginnings.swap_remove(entry.stat.inode)
  }
}

internal fn UsedScans.beginning_at(self, inode: Int) -> Beginning? { copy @beginnings.get(inode) }

fn fingerprint_of(stat: io.Stat) -> Fingerprint {
  modified = (stat.modified.seconds, stat.modified.subsecond_nanos)
  Fingerprint { inode: stat.inode, size: stat.size, modified }
}
