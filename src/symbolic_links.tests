// Which folders a symbolic link keeps.
import server/scenarios { run_command }
import ./heaps { exists, link, planned, put, put_project, put_site, real_path, strip_command }
import ./main { with_tool }
import ./rows { demo, linked, remove_dist, remove_packages }

test "a link from a source keeps its folder, however it's spelled" with scenarios {
  with_tool(() => {
    put_project("ann")
    link("ann/up", "src")
    link(
      "ann/src/to",
      each(
        "../dist",
        "../dist/app.js",
        ".//../dist/./not-built-yet.js",
        "../DIST/app.js",
        "../dist/../package.json",
        "../up/../dist",
        "../../../heap/ann/dist",
        "/here/heap/ann/dist/app.js",
        "/another/name/for/the/heap/ann/dist",
        "/Users/ann/hack/dist/app.js",
      ),
    )
    expect planned() == [linked("dist", "ann/src/to"), remove_packages]
  })
}

test "a link that doesn't lead into a folder doesn't keep it" with scenarios {
  with_tool(() => {
    put_project("ann")
    link("ann/node_modules/.bin/pad", "../pad/index.js")
    link("ann/node_modules/app", "../dist")
    link("ann/to", each(".", "/", "to", "/a/to/b", "dist-old", "src/dist", "/usr/bin/env"))
    expect planned() == [remove_dist, remove_packages]
  })
}

test "a folder that's kept keeps what it links to, even in another team" with scenarios {
  with_tool(() => {
    put_project("ann")
    put_project("bob")
    link("winner", "bob/dist")
    link("bob/dist/pad", "../../ann/node_modules/pad")
    link("ann/node_modules/app", "../dist")
    expect planned() == [
      linked("dist", "ann/node_modules/app"),
      linked("node_modules", "bob/dist/pad"),
      linked("dist", "winner"),
      remove_packages,
    ]
  })
}

test "the targets of a demo's links stay whole, and so do theirs" with scenarios {
  with_tool(() => {
    put_project("ann")
    put_project("bob/web")
    put("ann/DEMO.txt", "show")
    link("ann/show/site", "../dist")
    link("ann/dist/partner", "../../bob/web")
    link("bob/web/back", "../../ann/show")
    expect planned() == [demo("dist"), remove_packages, demo("web/dist"), demo("web/node_modules")]
  })
}

test "a demo is followed through as many links as Linux would follow" with scenarios {
  with_tool(() => {
    put_site("ann/web")
    put("ann/DEMO.txt", "link1")
    for n in 1..40 { link("ann/link{n}", "link{n + 1}") }
    link("ann/link40", "web")
    expect planned() == [demo("web/dist")]
  })
}

test "a demo that links to a folder above the heap keeps all of it" with scenarios {
  with_tool(() => {
    put_site("bob/web")
    put("ann/DEMO.txt", "show")
    link("ann/show", each("../..", "/"))
    expect planned() == [demo("web/dist")]
  })
}

// Where a generated link is, and the names that its target is made of.
table Holder | path: Str {
  top        | "ann"
  source     | "ann/src"
  dist       | "ann/dist"
  package    | "ann/node_modules/pad"
  demo       | "ann/show"
  other_dist | "bob/dist"
}

table Step     | text: Str {
  up           | ".."
  to_ann       | "/here/heap/ann"
  to_bob       | "../../bob"
  sibling_dist | "../dist"
  dist         | "dist"
  package      | "node_modules/pad"
  file         | "app.js"
  link         | "a"
  source_link  | "../src/b"
}

data Link { holder: Holder, is_first: Bool, start: Step, next: Step?, last: Step? }

// The simulated kernel says where each link leads, so this shares nothing with the atlas.
test "no link that survives is broken, and a demo loses no file" (links: List<Link>)
    with scenarios {
  with_tool(() => {
    put_project("ann")
    put_project("bob")
    put("ann/show/notes.txt")
    put("ann/DEMO.txt", "show")
    var paths = List<Text>()
    for each_link in links {
      path = "{each_link.holder.path}/{if each_link.is_first { "a" } else { "b" }}"
      if paths.has(path) { continue }
      steps: List<Step?> = [each_link.start, each_link.next, each_link.last]
      link(path, steps.filter_map(step => step?.text).join("/"))
      paths.push(path)
    }

    targets = paths.map(path => real_path(path))
    before = heaps.files()
    expect run_command(strip_command).exit_code == 0

    after = heaps.files()
    for at, path in paths {
      target = targets[at] else continue
      if exists(path) { expect real_path(path) == target }
      if path.starts_with("ann/show/") {
        shown =
          before.filter(file => "/here/heap/{file}/".starts_with("{target.trim_suffix("/")}/"))
        expect shown.all(file => after.has(file))
      }
    }
  })
}
