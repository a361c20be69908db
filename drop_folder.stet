// Reads scans from the scanner's drop folder, where each is a new file whose name ends in .label.

pub module

must only panic explicitly

import grants
import io
import ./feeders { Scanner }

// This is more than any barcode holds. It keeps a stray file from filling the station's memory.
const max_scan_bytes = 8192
const line_ending = ascii_set("\r\n")

// A name is never forgotten, or a folder that looked empty for a moment, as a share does when it's
// unmounted, would offer all of its old scans again.
pub unique type DropFolder { folder: grants.Readable, used_names: Set<Text> }

// `folder` is the only place that it can read. The scans that are already there are never used,
// since they may be of any reel.
pub fn DropFolder.open(take folder: grants.Readable) -> DropFolder fails io.Error uses files.read {
  used_names = Set.of(scan_names(folder))
  DropFolder { folder, used_names }
}

pub DropFolder is Scanner {
  fn take_scans(edit self) -> Scanner.take_scans uses files.read {
    labels = @read_new_scans() catch error {
      return if error.reason is :canceled { :canceled } else { :failed(error) }
    }

    :scanned(labels)
  }
}

fn DropFolder.read_new_scans(edit self) -> List<List<u8>> fails io.Error {
  new_names = scan_names(@folder).filter(name => not @used_names.has(name))

  // All are used up before any is read, so that one bad file doesn't leave the rest for later.
  @used_names.extend(new_names)
  new_names.map(name => copy @folder.read(name, max_scan_bytes).trim_chars(line_ending))
}

fn scan_names(folder: grants.Readable) -> List<Text> fails io.Error {
  folder.list_names(".").filter(name => name.ends_with(".label"))
}
