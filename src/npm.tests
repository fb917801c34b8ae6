import system { FileKind }

table Name | text: Str {
  plain    | "pad"
  scope    | "@a"
  hidden   | ".bin"
  modules  | "node_modules"
}

// README.md's words on what a package is, as a slow model.
// The names lead down from a node_modules.
fn is_package_by_model(names: [Name], kind: FileKind) -> Bool {
  match names {
    [] | [:hidden, ..] | [:scope, :hidden, ..] => false
    [:scope] => kind is not :folder
    [_] | [:scope, _] => true
    [:scope, _, ..] => names[2] is :modules and is_package_by_model(names[3..], kind)
    else => names[1] is :modules and is_package_by_model(names[2..], kind)
  }
}

test "each path of up to seven names is a package just when the model says so" {
  var ways: List<List<Name>> = [[]]
  for _ in 0..7 {
    ways = ways.flat_map(way => Name.all.map(name => way + [name]))
    for names in ways {
      for kind in [FileKind.folder, FileKind.file, FileKind.link] {
        path = names.map(name => name.text).join("/")
        expect is_package(path, kind) == is_package_by_model(names, kind)
      }
    }
  }
}
