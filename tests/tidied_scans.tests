// Draws the ways to tidy a drop folder whose scans are all written whole. No check is ever in
// doubt here, so each has one right answer. slow_scans.tests has the scans that are unfinished.

import file_details
import io
import system { Disk, FakeDisk, Fs }
import unix { FileControl, FileInfo }
import ./fake_folder { drop, link, open_folder, take_from }

with Fs, Disk, FileInfo, FileControl = FakeDisk.new()

// What the scanner, the station and whoever tidies the folder may do, in any order. A file is
// picked by its position among those that the tidier may touch.
type Step =
  | scan
  | scan_in_two_steps
  | check
  | reopen
  | rename(Size)
  | remove(Size)
  | put_away(Size)
  | put_back
  | hard_link(Size)
  | symbolic_link(Size)

// Each is the same size and is made at the same time, so only being another file sets it apart.
fn label_for(step_number: Int) -> Text { step_number.zero_pad(6) }

fn pick_from(edit paths: List<Text>, position: Size) -> Text? {
  if paths.is_empty() { none } else { paths.remove(position % paths.size) }
}

test "a check gives just the scans since the last, whatever is done with the used ones" (
  steps: List<Step>,
) {
  io.make_folders("scans/done")
  var folder = open_folder()
  var waiting = List<Int>(), used = List<Text>(), put_away = List<Text>()
  var has_new_link = false
  for number, step in steps + [:check] {
    name = "{number}.label"
    match step {
      :scan => {
        drop(name, label_for(number))
        waiting.push(number)
      }
      :scan_in_two_steps => {
        drop("scan.tmp", label_for(number))
        io.rename("scans/scan.tmp", "scans/{name}")
        waiting.push(number)
      }
      :check | :reopen => {
        if step is :reopen {
          folder = open_folder()
          put_away.clear()  // The new one has never seen these.
        } else if has_new_link {
          expect take_from(edit folder) is none
        } else {
          expect take_from(edit folder)?.sorted() == waiting.map(scan => label_for(scan))
        }

        used.extend(replace(edit waiting, []).map(scan => "{scan}.label"))
        has_new_link = false
      }
      :rename(position) => {
        io.rename("scans/{pick_from(edit used, position) else continue}", "scans/{name}")
        used.push(name)
      }
      :remove(position) => io.remove("scans/{pick_from(edit used, position) else continue}")
      :put_away(position) => {
        io.rename("scans/{pick_from(edit used, position) else continue}", "scans/done/{name}")
        put_away.push(name)
      }
      :put_back => {
        io.rename("scans/done/{put_away.pop() else continue}", "scans/{name}")
        used.push(name)
      }
      :hard_link(position) => {
        target = pick_from(edit used, position) else continue
        file_details.make_hard_link("scans/{target}", "scans/{name}")
        used.extend([target, name])
      }
      :symbolic_link(position) => {
        target = pick_from(edit used, position) else continue
        link(name, target)
        used.push(target)
        has_new_link = true
      }
    }
  }
}
