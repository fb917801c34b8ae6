import system { FakeDisk }
import ./heaps

// The names that start with dist sort on both sides of dist/.
table Folder   | text: Str {
  dist         | "dist"
  before_slash | "dist-old"
  after_slash  | "dist2"
  packages     | "node_modules"
  leftover     | ".declutter-1"
  source       | "src"
}

type Folders = List<Folder> where it.size <= 4

fn regular_files(items: [Item]) -> List<Text> {
  items.filter(item => item.kind is :file).map(item => item.path)
}

// Each drawn list is the way to one file, which is named like a generated folder too.
test "each file is a source, or else is in the outermost generated folder above it" (
  ways: List<Folders>,
) with Fs, Disk, FileInfo, FileControl = FakeDisk.new() {
  var expected = Set<(Text, Text)>()
  io.make_folders("heap/dist")
  for way in ways {
    names = ["dist"] + way.map(folder => folder.text) + ["__pycache__"]
    Fs.files["heap/{names.join("/")}"] = "x"
    depth =
      way.find_where(folder => folder is :dist | :packages | :leftover).map(at => at + 2) else 0
    expected.add((names[..depth].join("/"), names[depth..].join("/")))
  }

  survey = Survey.of(io.Folder.open_to_read("heap"), "dist", Cookbook.parse(heaps.recipes_file))
  var found = regular_files(survey.sources).map(path => (Text(""), path))
  for generated in survey.generated {
    found.append(regular_files(generated.contents).map(path => (generated.folder.path, path)))
  }

  expect survey.unreadable.is_empty() and found.sorted() == expected.keys().sorted()
  expect survey.generated.all(generated => not regular_files(generated.contents).is_empty())
}
