// Looks for hand edits in a generated folder, by the modification times of its regular files. The
// times of folders and links say nothing, since most ways of unpacking a submission reset them.
import ./doubts { Doubt }
import ./patterns { any_matches }
import ./places { parent_of }
import ./recipes { Output }
import ./survey { Item }

// A zip file has local times, so an honest one can be most of a day ahead of this machine.
const max_clock_lead = 24 * 60 * 60

// Nobody writes a submission this quickly, but a copy can stamp all of one.
const max_copy_seconds = 5 * 60

// A disk can hold any time at all, so the difference may not fit in an Int.
fn is_later(time: Int, than: Int, by_more_than: Int) -> Bool { i128(time) - than > by_more_than }

// Whether the files seem to have lost their times in a copy, so that no edit could show.
pub fn were_times_reset(times: [Int]) -> Bool {
  (some(first), some(last)) = (times.min(), times.max()) else return false
  not is_later(last, first, max_copy_seconds)
}

// Returns the innermost of the packages that holds the path. "" stands for the whole folder.
fn package_of(path: Str, packages: Set<Text>) -> Text? {
  var folder = path
  while not folder.is_empty() {
    folder = parent_of(folder)
    if packages.has(folder) { return folder }
  }

  none
}

// A folder that's written at once is one package, whatever others it has in it.
fn packages_in(output: Output, contents: [Item]) -> Set<Text> {
  if output.written_at_once { return Set.of([Text("")]) }
  var packages = Set<Text>()
  for item in contents {
    if item.kind is :folder and any_matches(output.packages, item.path) { packages.add(item.path) }
  }

  packages
}

// Returns a file that's newer than its package. A stamp can't show this, if the tool was run again
// after the edit.
fn newer_than_its_package(output: Output, contents: [Item], files: [Item]) -> Text? {
  packages = packages_in(output, contents)
  var oldest = Map<Text, Int>()
  for file in files {
    package = package_of(file.path, packages) else continue
    edit time = oldest.get_or_insert(package, file.modified)
    time = min(time, file.modified)
  }

  for file in files {
    time = oldest.get(package_of(file.path, packages) else continue) else panic("it was just added")
    if is_later(file.modified, time, output.grace_seconds) { return file.path }
  }

  none
}

// Apart from scratch files, nothing was written more than the grace after the tool last wrote.
pub spec fn is_covered_by_stamp(output: Output, contents: [Item]) -> Bool {
  any stamp in contents {
    stamp.kind is :file
      and (any pattern in output.stamps { pattern.matches(stamp.path) })
      and every file in contents {
        file.kind is not :file
          or (any pattern in output.scratch { pattern.matches(file.path) })
          or file.modified <= stamp.modified + output.grace_seconds
      }
  }
}

// `now` is in seconds since 1970, as the items' times are.
pub fn sign_of_edit(output: Output, contents: [Item], now: Int) -> Doubt? {
  claim if result is none { is_covered_by_stamp(output, contents) }

  stamps = contents.filter(item => item.kind is :file and any_matches(output.stamps, item.path))
  stamp = stamps.max_by(item => item.modified) else return :no_stamp
  if is_later(stamp.modified, now, max_clock_lead) { return :from_the_future(stamp.path) }

  files = contents.filter(item => item.kind is :file and not any_matches(output.scratch, item.path))
  for file in files {
    if is_later(file.modified, stamp.modified, output.grace_seconds) { return :edited(file.path) }
  }

  :edited(try newer_than_its_package(output, contents, files))
}

expect were_times_reset([5, 305, 100]) and not were_times_reset([5, 306, 100])
expect not were_times_reset([Int.max_value(), Int.min_value()])
