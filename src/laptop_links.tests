// Where a symbolic link is taken to lead, if its target was on the team's laptop.
import server/scenarios
import ./heaps { link, planned, put, put_site }
import ./main { with_tool }
import ./rows { demo, linked, remove_dist, removed }

test "a demo's link to a laptop's path is looked for above that link, and through others"
    with scenarios {
  with_tool(() => {
    put_site("ann/web")
    put_site("bob/web")
    put("ann/DEMO.txt", "../bob/show")
    put("bob/web/run.sh", "serve dist")
    link("bob/site", "web")
    link("bob/show", each("/Users/bob/hack/web", "/Users/bob/hack/site/run.sh"))
    expect planned() == [removed("web/dist"), demo("web/dist")]
  })
}

test "a link from a laptop keeps its target, though it has the target's name" with scenarios {
  with_tool(() => {
    put_site("ann")
    put_site("bob")
    link("ann/demo/dist", "/Users/ann/hack/dist")
    expect planned() == [linked("dist", "ann/demo/dist"), remove_dist]
    put("ann/DEMO.txt", each("demo", "demo/dist", "demo/dist/index.html"))
    expect planned() == [demo("dist"), remove_dist]
  })
}

test "a link doesn't stand for itself by way of a linked folder, but may be passed twice"
    with scenarios {
  with_tool(() => {
    for site in ["ann", "ann/web"] { put_site(site) }
    link("ann/demo/hack", ".")
    link("ann/demo/dist", "/Users/ann/hack/dist")
    expect planned() == [linked("dist", "ann/demo/dist"), removed("web/dist")]
    link("ann/web/home", "/Users/ann/web")
    put("ann/web/a.html", `<img src="home/home/dist/big.png">`)
    expect planned()[1] == linked("web/dist", "ann/web/a.html")
  })
}

test "a demo's link that may leave out .js still does, beside a link with its target's name"
    with scenarios {
  with_tool(() => {
    put_site("ann/web")
    put("ann/DEMO.txt", "demo/main.js")
    put("ann/demo/main.js", `import "./serve"`)
    put("ann/demo/serve.js", `express.static("web/dist")`)
    link("ann/demo/serve", "/Users/ann/hack/serve")
    put("ann/serve")
    expect planned() == [demo("web/dist")]
  })
}

// Where Ann's folder was on her laptop, as her links spell it.
table Laptop | path: Str {
  whole      | "/Users/ann/hack"
  like_demo  | "/Users/ann/demo"
  relative   | "../../../../../hack"
}

table Target | path: Str         | folder: Str {
  dist       | "dist"            | "dist"
  file       | "dist/app.js"     | "dist"
  inner_dist | "web/dist"        | "web/dist"
  inner_file | "web/dist/app.js" | "web/dist"
}

table LinkName | text: Str {
  unrelated    | "site"
  dist         | "dist"
  capitals     | "DIST"
  web          | "web"
  file         | "app.js"
  hack         | "hack"
  team         | "ann"
}

// The first link leads to the laptop, and each of the others to the one before it.
test "a laptop's link keeps just its target, whatever it and the links to it are called" (
  laptop: Laptop,
  target: Target,
  first: LinkName,
  others: Set<LinkName>,
  is_deep: Bool,
) with scenarios {
  set_time_limit(120s)
  with_tool(() => {
    for site in ["ann", "ann/web"] { put_site(site) }
    folder = if is_deep { "demo/inner" } else { "demo" }
    link("ann/{folder}/{first.text}", "{laptop.path}/{target.path}")
    var last = first
    for name in others {
      if name == first { continue }
      link("ann/{folder}/{name.text}", last.text)
      last = name
    }

    folders = ["dist", "web/dist"]
    expect planned().map(row => row.starts_with("keep"))
      == folders.map(each => each == target.folder)
    for line in [Text("demo"), "{folder}/{first.text}", "{folder}/{last.text}"] {
      put("ann/DEMO.txt", line)
      expect planned()
        == folders.map(each => if each == target.folder { demo(each) } else { removed(each) })
    }
  })
}
