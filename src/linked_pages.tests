// Where a page's paths start, if it's reached through a symbolic link.
import server/scenarios
import ./heaps { link, planned, put, put_project, put_site }
import ./main { with_tool }
import ./rows { demo, linked, removed }

test "a page's links count from a symbolic link to it, outside a demo too" with scenarios {
  with_tool(() => {
    put_site("ann/web")
    (name, page) =
      each(("index.html", "home.html"), ("index.html", "home.txt"), ("home", "home.md"))
    is_markdown = page.ends_with(".md")
    put("ann/pages/{page}", if is_markdown { "[a]: dist/app.js" } else { `<img src="dist/a.png">` })
    link("ann/web/{name}", "../pages/{page}")
    expect planned() == [linked("web/dist", "ann/web/{name}")]
  })
}

test "a linked page's paths count from where the link is, too" with scenarios {
  with_tool(() => {
    put_project("ann/web")
    put("ann/DEMO.txt", each("web/index.html", "show"))
    link("ann/show", "web/index.html")
    link("ann/web/index.html", "../pages/home.html")
    put("ann/pages/home.html", `<script src="dist/app.js"></script>`)
    expect planned() == [demo("web/dist"), "remove | web/node_modules | npm"]
  })
}

test "a demo's page keeps the script that a browser finds above a linked folder" with scenarios {
  with_tool(() => {
    put_site("ann/admin")
    put_site("ann/web")
    put("ann/DEMO.txt", "web/show")
    link("ann/web/show", "../pages")
    put("ann/pages/p.html", `<script src="../dist/app.js"></script>`)
    expect planned() == [removed("admin/dist"), demo("web/dist")]
  })
}

test "a page goes back up a link from a laptop, and may itself be a link" with scenarios {
  with_tool(() => {
    put_site("ann/web")
    put("ann/DEMO.txt", each("web/show", "web/show/p.html"))
    link("ann/web/show", each("../pages", "/Users/ann/hack/pages"))
    file = each("pages/p.html", "texts/home/p.txt")
    if file != "pages/p.html" { link("ann/pages/p.html", "../{file}") }
    put("ann/{file}", each(`<a href="../dist/big.png">`, `<base href="../"><a href="dist/a">`))
    expect planned() == [demo("web/dist")]
  })
}

test "a page goes back up each link that a demo reaches it by, but only the last on a way"
    with scenarios {
  with_tool(() => {
    for site in ["admin", "api", "hall", "web"] { put_site("ann/{site}") }
    put("ann/DEMO.txt", "api/show\nadmin/door/show/p.html\nweb/show")
    link("ann/admin/door", "../hall")
    for site in ["api", "hall", "web"] { link("ann/{site}/show", "../pages") }
    link("ann/pages/again", ".")
    link("ann/pages/around", "../web/show")
    put("ann/pages/p.html", `<a href="again/around/p.html"><a href="../dist/big.png">`)
    expect planned()
      == [removed("admin/dist"), demo("api/dist"), demo("hall/dist"), demo("web/dist")]
  })
}

// How a demo comes to a file below web/show, a link to pages. Ann's list has `line`, and `file`
// has `text`. In those, @ stands for the file's path below the link.
table Approach | line: Str          | file: Str       | text: Str {
  the_link     | "web/show"         | "a.txt"         | ""
  the_file     | "web/show/@"       | "a.txt"         | ""
  its_folder   | "web/show/@/.."    | "a.txt"         | ""
  link_to_link | "door"             | "a.txt"         | ""
  outer_link   | "hall"             | "a.txt"         | ""
  page         | "a.html"           | "a.html"        | `<a href="web/show/@">`
  script       | "run.sh"           | "run.sh"        | "cd web; cd show; open @"
  inner_page   | "web/show/a.html"  | "pages/a.html"  | `<link href="@">`
  deeper_page  | "web/show/a/a.htm" | "pages/a/a.htm" | `<link href="../@">`
  inner_script | "web/show/a.js"    | "pages/a.js"    | `open("@")`
}

// In `text`, @ stands for a path. The word src would name a site's folder, and be a starting place.
table Leaf | file: Str | text: Str           | is_for_browser: Bool {
  page     | "p.html"  | `<link href="@">`   | true
  old_page | "p.HTM"   | `<p>fetch("@")</p>` | true
  style    | "p.css"   | "url(x/../@)"       | true
  script   | "p.js"    | `import "@"`        | false
  markdown | "p.md"    | "[a](@)"            | false
}

// It's so deep that no path climbs out of the heap, where it would be taken for a laptop's.
const deep = "ann/x/y"

// Where web/show leads, however it's written.
const show_targets: List<Text> = ["../pages", "/here/heap/{deep}/pages/", "../other/pages"]

test "a demo's page keeps just what a browser at its linked address loads" with scenarios {
  set_time_limit(120s)
  with_tool(() => {
    (approach, leaf, depth) = (each(Approach.all), each(Leaf.all), each(0..3))
    put_site("{deep}/admin")
    put_site("{deep}/web")
    link("{deep}/web/show", each(show_targets))
    link("{deep}/other/pages", "../pages")
    link("{deep}/door", "web/show")
    link("{deep}/hall", "rooms")
    link("{deep}/rooms/one", "../web/show")
    link("{deep}/admin/show", "../pages")
    path = "{"in/".repeat(depth)}{leaf.file}"
    put("{deep}/{approach.file}", approach.text.replace("@", path))
    line = approach.line.replace("@/..", "in/".repeat(depth)).replace("@", path)
    (admin, web) = ("x/y/admin/dist", "x/y/web/dist")
    for climb in 1..=depth + 2 {
      put("{deep}/pages/{path}", leaf.text.replace("@", "{"../".repeat(climb)}dist/app.js"))
      put("ann/DEMO.txt", "")
      expect planned() == [removed(admin), removed(web)]

      put("ann/DEMO.txt", "x/y/{line}")
      is_loaded = leaf.is_for_browser and climb == depth + 1
      expect planned() == [removed(admin), if is_loaded { demo(web) } else { removed(web) }]
    }
  })
}
