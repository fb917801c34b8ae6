// Looks for hand edits in a generated folder, by the modification times of its regular files. The
// times of folders and links say nothing, since most ways of unpacking a submission reset them.
import ./doubts { Doubt }
import ./patterns { any_matches }
import ./places { is_above, parent_of }
import ./recipes { Output }
import ./survey { Item }

// A zip file has local times, so an honest one can be most of a day ahead of this machine.
const max_clock_lead = 24 * 60 * 60

// Nobody writes a submission this quickly, but a copy can stamp all of one.
const max_copy_seconds = 5 * 60

// After a copy, a judge or a file manager may add a few files of their own.
const max_added_files = 5

// A disk can hold any time at all, so the difference may not fit in an Int.
fn is_later(time: Int, than: Int, by_more_than: Int) -> Bool { i128(time) - than > by_more_than }

pub spec fn are_dated_alike(times: [Int]) -> Bool {
  times.size > 0 and every a in times {
    every b in times { a - b <= 5 * 60 }
  }
}

// It's within five minutes of the oldest of the times.
spec fn is_early(time: Int, times: [Int]) -> Bool {
  every other in times { time - other <= 5 * 60 }
}

// At most five of a team's own files are later than that, and they're fewer than the rest.
spec fn are_few_later(own: [Int], times: [Int]) -> Bool {
  later = own.count(time => not is_early(time, times))
  later <= 5 and later < own.size - later
}

// A folder's times seem to be those of a copy. `times` has all of its team's, and `own` has those
// from outside generated folders. Files that are all alike count even if none is the team's own.
pub spec fn seem_copied(folder: [Int], own: [Int], times: [Int]) -> Bool {
  are_dated_alike(times)
    or (are_few_later(own, times) and any time in folder { is_early(time, times) })
}

// A copy still shows after a few files are added to the team, and any number to generated folders.
pub proof fn additions_hide_no_copy(
  folder: [Int],
  own: [Int],
  copied: [Int],
  added_own: [Int],
  added: [Int],
) {
  require are_dated_alike(copied), any time in folder { copied.has(time) }
  require every time in own { copied.has(time) }
  require every time in added {
    any earlier in copied { earlier <= time }
  }

  require added_own.size <= 5 and added_own.size < own.size

  claim seem_copied(folder, own + added_own, copied + added)
}

// What a team's times say about a copy. If few of its own files are later than its first minutes,
// only the folders with a file from then were copied.
pub type Copied = nothing | everything | first_minutes(oldest: Int)

pub fn Copied.of(own: [Int], times: [Int]) -> Copied {
  claim (result is :everything) == are_dated_alike(times)
  claim (result is :first_minutes(_))
    == (not times.is_empty() and not are_dated_alike(times) and are_few_later(own, times))
  claim if result is :first_minutes(oldest) { times.min() == oldest }

  (some(first), some(last)) = (times.min(), times.max()) else return :nothing
  if not is_later(last, first, max_copy_seconds) { return :everything }
  later = own.count(time => is_later(time, first, max_copy_seconds))
  if later <= max_added_files and later < own.size - later {
    :first_minutes(first)
  } else {
    :nothing
  }
}

// Whether a folder with these times seems to have lost its own, so that no edit could show.
pub fn Copied.covers(self, folder: [Int]) -> Bool {
  match self {
    :nothing => false
    :everything => true
    :first_minutes(oldest) => folder.any(time => not is_later(time, oldest, max_copy_seconds))
  }
}

// Returns the innermost of the packages that holds the path. "" stands for the whole folder.
fn package_of(path: Str, packages: Set<Text>) -> Text? {
  claim if result is some(package) { packages.has(package) and is_above(package, path) }
  claim every other in packages {
    if is_above(other, path) { result is some(package) and other.size <= package.size }
  }

  var folder = path
  while not folder.is_empty() {
    invariant folder == path or is_above(folder, path)

    folder = parent_of(folder)
    if packages.has(folder) { return folder }
  }

  none
}

// A folder that's written at once is one package, whatever others it has in it.
fn packages_in(output: Output, contents: [Item]) -> Set<Text> {
  claim every folder: Text { result.has(folder) == is_package(output, contents, folder) }

  if output.written_at_once { return Set.of([Text("")]) }
  var packages = Set<Text>()
  for item in contents {
    if item.kind is :folder and any_matches(output.packages, item.path) { packages.add(item.path) }
  }

  packages
}

// Returns a file that's newer than its package. A stamp can't show this, if the tool was run again
// after the edit.
fn newer_than_its_package(files: [Item], packages: Set<Text>, grace_seconds: Int) -> Text? {
  claim (result is none) == every file in files {
    every other in files {
      if package_of(file.path, packages) is some(package)
          and package_of(other.path, packages) == package {
        file.modified <= other.modified + grace_seconds
      }
    }
  }

  var oldest = Map<Text, Int>()
  for at, file in files {
    invariant every done in files[..at] {
      if package_of(done.path, packages) is some(own) {
        oldest.get(own) is some(least) and least <= done.modified
      }
    }

    invariant every own, least in oldest {
      any done in files {
        package_of(done.path, packages) == own and done.modified == least
      }
    }

    package = package_of(file.path, packages) else continue
    edit time = oldest.get_or_insert(package, file.modified)
    time = min(time, file.modified)
  }

  for file in files {
    time = oldest.get(package_of(file.path, packages) else continue) else panic("it was just added")
    if is_later(file.modified, time, grace_seconds) { return file.path }
  }

  none
}

spec fn is_stamp(output: Output, item: Item) -> Bool {
  item.kind is :file and any pattern in output.stamps { pattern.matches(item.path) }
}

// It's a regular file whose time matters.
spec fn is_watched(output: Output, item: Item) -> Bool {
  item.kind is :file and not any pattern in output.scratch { pattern.matches(item.path) }
}

// Apart from scratch files, nothing was written more than the grace after the tool last wrote.
spec fn is_covered_by_stamp(output: Output, contents: [Item]) -> Bool {
  any stamp in contents {
    is_stamp(output, stamp) and every file in contents {
      if is_watched(output, file) { file.modified <= stamp.modified + output.grace_seconds }
    }
  }
}

spec fn has_stamp_from_the_future(output: Output, contents: [Item], now: Int) -> Bool {
  any stamp in contents {
    is_stamp(output, stamp) and stamp.modified > now + 24 * 60 * 60
  }
}

spec fn is_package(output: Output, contents: [Item], folder: Str) -> Bool {
  if output.written_at_once { return folder == "" }
  any item in contents {
    item.kind is :folder
      and item.path == folder
      and any pattern in output.packages { pattern.matches(item.path) }
  }
}

// Of the packages that hold the path, this is the innermost.
spec fn is_own_package(output: Output, contents: [Item], package: Str, path: Str) -> Bool {
  is_package(output, contents, package) and is_above(package, path) and every other: Text {
    if is_package(output, contents, other) and is_above(other, path) { other.size <= package.size }
  }
}

// No file is newer than another of its package by more than the grace.
spec fn has_even_packages(output: Output, contents: [Item]) -> Bool {
  every package: Text {
    every file in contents {
      every other in contents {
        if is_watched(output, file)
            and is_watched(output, other)
            and is_own_package(output, contents, package, file.path)
            and is_own_package(output, contents, package, other.path) {
          file.modified <= other.modified + output.grace_seconds
        }
      }
    }
  }
}

pub spec fn shows_no_edit(output: Output, contents: [Item], now: Int) -> Bool {
  is_covered_by_stamp(output, contents)
    and not has_stamp_from_the_future(output, contents, now)
    and has_even_packages(output, contents)
}

// `now` is in seconds since 1970, as the items' times are.
pub fn sign_of_edit(output: Output, contents: [Item], now: Int) -> Doubt? {
  claim (result is none) == shows_no_edit(output, contents, now)

  stamps = contents.filter(item => item.kind is :file and any_matches(output.stamps, item.path))
  stamp = stamps.max_by(item => item.modified) else return :no_stamp
  if is_later(stamp.modified, now, max_clock_lead) { return :from_the_future(stamp.path) }

  files = contents.filter(item => item.kind is :file and not any_matches(output.scratch, item.path))
  for file in files {
    if is_later(file.modified, stamp.modified, output.grace_seconds) { return :edited(file.path) }
  }

  packages = packages_in(output, contents)

  // This ties package_of to the claim's own words, and keeps the proof quick.
  prove every file in files {
    if package_of(file.path, packages) is some(package) {
      is_own_package(output, contents, package, file.path)
    }
  }

  :edited(try newer_than_its_package(files, packages, output.grace_seconds))
}

expect Copied.of([], [5, 305, 100]) == :everything and Copied.of([], [5, 306, 100]) == :nothing
expect Copied.of([], [Int.max_value(), Int.min_value()]) == :nothing
