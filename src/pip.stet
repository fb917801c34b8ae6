// Checks a venv against the RECORD that pip wrote for each package, and against requirements.txt.
import codec
import csv
import system
import ./doubts { Doubt }
import ./encodings
import ./patterns { any_matches }
import ./places { below, join, parent_of }
import ./projects { Project }
import ./recipes { Output }
import ./spellings
import ./survey { Item, item_at }

// Returns the rest of a path that's under lib/*/site-packages.
fn in_site_packages(path: Str) -> Str? {
  in_python = try (try path.strip_prefix("lib/")).cut('/').1
  in_python.strip_prefix("site-packages/")
}

// A NAME-VERSION.dist-info folder. Its path is relative to the venv.
data Package { path: Text, name: Text }

fn Package.of(item: Item) -> Package? {
  folder = try in_site_packages(item.path)
  if item.kind is not :folder or folder.has('/') { return none }
  (name, some(version)) = (try folder.strip_suffix(".dist-info")).cut_last('-') else return none
  if name.is_empty() or version.is_empty() { return none }
  Package { path: item.path, name }
}

fn Package.record(self) -> Text { "{@path}/RECORD" }

// Two names are one package's if this is the same for both.
fn normalized(name: Str) -> Text {
  var key = ""
  for char in name.chars {
    if char is not '-' | '_' | '.' {
      key.push_char(char.lower_ascii())
    } else if not key.ends_with("-") {
      key.push('-')
    }
  }

  key
}

// A fresh venv has these unasked, and they can fail their own hashes.
fn Package.comes_with_venv(self) -> Bool { normalized(@name) is "pip" | "setuptools" | "wheel" }

// A file that a RECORD lists, with its hash if that counts. Its path is relative to the venv.
data Row { path: Text, hash: Text? }

// Returns the rows for what's inside the venv, or none if the RECORD makes no sense.
fn read_record(project: Project, package: Package) -> List<Row>? {
  text = system.decode_file_name(try project.read_generated(package.record()))
  site_packages = join(project.folder, parent_of(package.path))
  has_hashes = not package.comes_with_venv()
  var reader = csv.reader(text, ','), rows = List<Row>()
  while (reader.next() catch _ { return none }) {
    if reader.row is [only] and only.is_blank() { continue }
    [way, hash, _] = reader.row else return none
    whole = places.resolve(site_packages, way) else continue
    path = below(project.folder, whole) else continue
    rows.push(Row { path, hash: if has_hashes { hash.strip_prefix("sha256=") } else { none } })
  }

  rows
}

// It isn't a folder, and isn't scratch to all of the recipes.
fn is_watched(item: Item, outputs: [Output]) -> Bool {
  item.kind is not :folder and outputs.any(output => not any_matches(output.scratch, item.path))
}

// virtualenv puts files of its own directly in site-packages, and lists them nowhere.
fn needs_row(file: Item) -> Bool {
  rest = in_site_packages(file.path) else return false
  rest.has('/') or not (rest.starts_with("_virtualenv.") or rest.ends_with(".virtualenv"))
}

fn first_stray(files: [Item], rows: [Row]) -> Text? {
  claim (result is none) == every file in files {
    not needs_row(file) or any row in rows { row.path == file.path }
  }

  listed = Set.of(rows.map(row => row.path))
  files.first_where(file => needs_row(file) and not listed.has(file.path))?.path
}

// If any row has a hash for the file, it's a regular one that was read and matched one of them.
spec fn is_intact(file: Item, rows: [Row]) -> Bool {
  (every row in rows { row.path != file.path or row.hash is none })
    or (file.kind is :file
      and any Project.digest(_, path) returned digest {
        path == file.path
          and any row in rows { row.path == path and row.hash == codec.base64_url(digest) }
      })
}

// Two packages may each install a file at one path, so any of its hashes will do.
fn first_altered(project: Project, files: [Item], rows: [Row]) -> Text? {
  claim if succeeds and result is none {
    every file in files { is_intact(file, rows) }
  }

  var hashes = Map<Text, List<Text>>()
  for at, row in rows {
    invariant every done in rows[..at] { done.hash is none or hashes.has(done.path) }
    invariant every path, list in hashes {
      every hash in list {
        any done in rows { done.path == path and done.hash == hash }
      }
    }

    if row.hash is some(hash) { hashes.get_or_insert(row.path, []).push(hash) }
  }

  for file in files {
    expected = hashes.get(file.path) else continue
    if file.kind is not :file { return file.path }
    if not expected.has(codec.base64_url(project.digest(file.path))) { return file.path }
  }

  none
}

const name_characters = ascii_set_where(c => c.is_letter() or c.is_digit() or c is '-' | '_' | '.')

// Returns the normalized names in requirements.txt. A file on a team's laptop rebuilds nothing, so
// a line that has one names no package, and nor does a path such as mylib/a.whl.
fn read_requirements(project: Project) -> Set<Text> {
  contents = project.read_source("requirements.txt") else return Set()
  var names = Set<Text>()
  for raw_line in encodings.lines_of(contents) {
    line = raw_line.trim().lower_ascii()
    end = line.skip(0, name_characters)
    is_path = line.contains("file:") or spellings.starts_with_slash(line[end..])
    if not is_path { names.add(normalized(line[..end])) }
  }

  names
}

// Someone asked for it by name, so no other package can be relied on to bring it back.
fn Package.needs_line(self, project: Project) -> Bool {
  requested = item_at(project.contents, "{@path}/REQUESTED") else return false
  requested.kind is not :folder and not @comes_with_venv()
}

spec fn are_all_that_was_read(rows: [Row]) -> Bool {
  (every read_record returned found {
    if found is some(record) {
      every row in record { rows.has(row) }
    }
  })
    and every row in rows {
      any read_record returned some(record) { record.has(row) }
    }
}

// Returns the first rule that the venv breaks. `outputs` are its recipes' that have pip's records.
pub fn check(project: Project, outputs: [Output]) -> Doubt? {
  // It only passes if each package's RECORD was understood, and each one that was asked for is in
  // requirements.txt.
  claim if succeeds and result is none {
    any read_requirements returned required {
      every item in project.contents {
        if Package.of(item) is some(package) {
          read_record(package: package) returned some(_)
            and (not package.needs_line(project) or required.has(normalized(package.name)))
        }
      }
    }
  }

  // Those RECORDs list each file under site-packages, and no file fails its hashes.
  claim if succeeds and result is none {
    any first_stray(_, rows) returned _ {
      are_all_that_was_read(rows) and every file in project.contents {
        if is_watched(file, outputs) {
          is_intact(file, rows)
            and (not needs_row(file) or any row in rows { row.path == file.path })
        }
      }
    }
  }

  // It only passes if it has a package, and is only said to have no records if it has none.
  spec has_package = any item in project.contents { Package.of(item) is not none }
  claim if succeeds and result is none { has_package }
  claim if succeeds and result is some(:no_pip_records) { not has_package }

  packages = project.contents.filter_map(item => Package.of(item))
  var rows = List<Row>()
  by_record = packages.sorted_by(package => package.record())
  for at, package in by_record {
    invariant are_all_that_was_read(rows)
    invariant every done in by_record[..at] { read_record(package: done) returned some(_) }

    rows.append(read_record(project, package) else return :bad_record(package.record()))
  }

  files = project.contents.filter(item => is_watched(item, outputs))
  if first_stray(files, rows) is some(path) { return :foreign(path) }
  if first_altered(project, files, rows) is some(path) { return :altered(path) }

  required = read_requirements(project)
  unnamed = packages.filter(package => {
    package.needs_line(project) and not required.has(normalized(package.name))
  })

  if unnamed.map(package => package.name).min() is some(name) { return :not_required(name) }

  // A venv that's laid out another way, as on Windows, passes those rules with nothing checked.
  if packages.is_empty() { :no_pip_records } else { none }
}
