// Draws scans that may be unfinished at their check, and are then renamed or lose their inode to
// a new one. Only then may a check be in doubt. tidied_scans.tests has more ways to tidy whole
// ones.

import io
import system { Disk, FakeDisk, Fs }
import tasks
import unix { FileControl, FileInfo }
import ./fake_folder { append, drop, open_empty_folder, open_folder, take_from }

with Fs, Disk, FileInfo, FileControl = FakeDisk.new()

// What may happen while a slow scanner writes. A file is picked by its position among them all.
type Step = begin(Progress) | finish(Size) | check | reopen | rename(Size) | remove_and_scan(Size)

type Progress = nothing | half | label_only | whole

data ScanFile {
  name: Text,
  contents: Text,
  rest: Text,
  is_used: Bool = false,
  was_unfinished_when_used: Bool = false,
}

// The labels' sizes go up and down, and some have no line ending.
fn scan_file(number: Int, progress: Progress) -> ScanFile {
  label = "{number};{"x".repeat(number % 5)};"
  whole = label + ["\n", "", "\r\n"][number % 3]
  size = match progress {
    :nothing => 0
    :half => label.size / 2
    :label_only => label.size
    :whole => whole.size
  }

  ScanFile { name: "{number}.label", contents: whole[..size], rest: whole[size..] }
}

test "however slowly scans are written, a check gives all the new ones or, if in doubt, none" (
  steps: List<Step>,
) {
  var folder = open_empty_folder(), files = List<ScanFile>(), is_in_doubt = false
  for number, step in steps + [:check] {
    _ = tasks.sleep(1s)
    match step {
      :begin(progress) => {
        file = scan_file(number, progress)
        drop(file.name, file.contents)
        files.push(file)
      }
      :finish(position) if not files.is_empty() => {
        edit file = files[position % files.size]
        if not file.rest.is_empty() { append(file.name, file.rest) }
        file.contents += replace(edit file.rest, "")
      }
      :rename(position) | :remove_and_scan(position) if not files.is_empty() => {
        edit file = files[position % files.size]
        is_in_doubt = is_in_doubt or file.was_unfinished_when_used
        io.rename("scans/{file.name}", "scans/{number}.label")
        file.name = "{number}.label"

        // Writing over the renamed file is how a new scan gets a removed one's inode here.
        if step is :remove_and_scan(_) {
          was_unfinished_when_used = file.was_unfinished_when_used
          file = ScanFile { ..scan_file(number, :whole), was_unfinished_when_used }
          drop(file.name, file.contents)
        }
      }
      :check | :reopen => {
        if step is :reopen {
          folder = open_folder()
        } else {
          waiting = files.filter(file => not file.is_used).map(file => Text(file.contents.trim()))
          given = take_from(edit folder)?.sorted()
          expect given == waiting.sorted() or (is_in_doubt and given == [])
        }

        is_in_doubt = false
        for edit file in files {
          if not file.is_used { file.was_unfinished_when_used = not file.rest.is_empty() }
          file.is_used = true
        }
      }
      else => {}
    }
  }
}
