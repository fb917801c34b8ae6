import system { FileKind }
import ./recipes { Cookbook }

fn output_with(fields: Str) -> Output {
  output = `{"folder": "out", "needs": ["a"], "stamps": ["stamp"], ` + fields + "}"
  recipe = `{"name": "x", "markers": ["x"], "generates": [` + output + "]}"
  Cookbook.parse(`{"recipes": [` + recipe + "]}").recipes[0].generates[0]
}

fn item(path: Str, kind: FileKind, modified: Int) -> Item {
  Item { path, kind, size: 1, modified, mode: 0o755, device: 1, inode: 1, links: 1, disk_bytes: 0 }
}

test "a package doesn't hide an edit in a folder that's written at once" {
  output = output_with(`"written_at_once": true, "packages": ["*"]`)
  contents = [item("stamp", :file, 900), item("lib", :folder, 0), item("lib/a.js", :file, 0)]
  expect sign_of_edit(output, contents, 1000) == :edited("stamp")
}
