// What the lines of a demo list keep, and when one puts its team on hold.
import server/scenarios
import ./heaps { build_time, link, planned, put, put_project, put_site, real_path }
import ./main { with_tool }
import ./rows { demo, linked, not_there, remove_dist, remove_packages, removed }

test "a folder stays if it's a demo, has one in it or is in one" with scenarios {
  with_tool(() => {
    put_project("ann")
    put_project("ann/web")
    put("ann/DEMO.txt", each("web\ndist", "./web/\ndist/app.js\n", "/Web\r\ndist\\app.js\r\n"))
    expect planned() == [demo("dist"), remove_packages, demo("web/dist"), demo("web/node_modules")]
  })
}

test "a demo list counts at the top of the heap, and inside a generated folder" with scenarios {
  with_tool(() => {
    put_project("ann")
    put_project("bob")
    put("DEMO.txt", "bob/node_modules")
    put("ann/dist/demo.txt", "app.js\nOpen it in a browser.", at: build_time)
    expect planned() == [
      "keep | dist | the demo in ann/dist/demo.txt needs it",
      remove_packages,
      remove_dist,
      "keep | node_modules | the demo in DEMO.txt needs it",
    ]
  })
}

test "a demo list that names something missing puts its team on hold" with scenarios {
  with_tool(() => {
    put_project("ann")
    put_project("bob")
    put("ann/docs/demo.txt", "# our site\nhttps://example.org\ndsit\n")
    link("ann/dist/pad", "../../bob/node_modules/pad")
    expect planned() == [
      "on hold: ann/docs/demo.txt lists dsit, which isn't there",
      "keep | dist | the team is on hold",
      "keep | node_modules | the team is on hold",
      remove_dist,
      linked("node_modules", "ann/dist/pad"),
    ]
  })
}

test "a demo list that's a link to no file puts only its own team on hold" with scenarios {
  with_tool(() => {
    put_project("ann")
    put_site("bob")
    (target, reason) = each(("/gone", "no such file or folder"), ("src", "it's a folder"))
    link("ann/DEMO.txt", target)
    expect planned() == [
      "on hold: can't read ann/DEMO.txt: {reason}",
      "keep | dist | the team is on hold",
      "keep | node_modules | the team is on hold",
      remove_dist,
    ]
  })
}

test "a line of a demo list may be a whole path or an address, but can't go through a file"
    with scenarios {
  with_tool(() => {
    put_site("ann/web")
    put("ann/DEMO.txt", "http://localhost:3000\n/here/heap/ann/web/dist")
    expect planned() == [demo("web/dist")]
    put("ann/DEMO.txt", "web/package.json/dist")
    expect planned() == [
      "on hold: ann/DEMO.txt lists web/package.json/dist, which isn't there",
      "keep | web/dist | the team is on hold",
    ]
  })
}

test "a mark at the start of a demo list's line is part of its name" with scenarios {
  with_tool(() => {
    put_site("ann/web")
    put("ann/DEMO.txt", "-web/dist")
    expect planned() == [
      "on hold: ann/DEMO.txt lists -web/dist, which isn't there",
      "keep | web/dist | the team is on hold",
    ]
  })
}

test "a slash in a demo list is the team's own top" with scenarios {
  with_tool(() => {
    put_project("ann")
    put_project("bob")
    put("ann/DEMO.txt", "/")
    expect planned() == [demo("dist"), demo("node_modules"), remove_dist, remove_packages]
  })
}

test "a wrong line with a slash holds its team, though some other file has its last name"
    with scenarios {
  with_tool(() => {
    for team in ["ann", "bob"] { put_site("{team}/web") }
    put("ann/DEMO.txt", "/dist/index.html\n")
    put("ann/index.html")
    put("bob/DEMO.txt", "/build/index.html\n")
    put("index.html")
    expect planned() == [
      not_there("ann/DEMO.txt", "/dist/index.html"),
      "keep | web/dist | the team is on hold",
      not_there("bob/DEMO.txt", "/build/index.html"),
      "keep | web/dist | the team is on hold",
    ]
  })
}

test "a line with a slash may start above its list, but a laptop's path holds its team"
    with scenarios {
  with_tool(() => {
    for site in ["ann/api", "ann/web", "bob/api", "bob/web"] { put_site(site) }
    put("ann/docs/DEMO.txt", "/web/dist/index.html\n")
    put("bob/DEMO.txt", "/Users/bob/hack/web/dist\n")
    expect planned() == [
      removed("api/dist"),
      "keep | web/dist | the demo in ann/docs/DEMO.txt needs it",
      not_there("bob/DEMO.txt", "/Users/bob/hack/web/dist"),
      "keep | api/dist | the team is on hold",
      "keep | web/dist | the demo in bob/DEMO.txt needs it; the team is on hold",
    ]
  })
}

test "a line with a slash may go through a laptop's link, but may lose no name of its own there"
    with scenarios {
  with_tool(() => {
    put_site("ann/web")
    put("ann/index.html")
    link("ann/home", "/Users/ann/hack")
    put("ann/DEMO.txt", "/home/web/dist/index.html")
    expect planned() == [demo("web/dist")]
    put("ann/DEMO.txt", "/home/dist/index.html")
    expect planned() == [
      not_there("ann/DEMO.txt", "/home/dist/index.html"),
      "keep | web/dist | the team is on hold",
    ]
  })
}

test "a line with a slash keeps nothing above its list that only a part of it goes through"
    with scenarios {
  with_tool(() => {
    for site in ["ann", "ann/web"] { put_site(site) }
    put("ann/dist/intro.html", at: build_time)
    put("ann/web/docs/DEMO.txt", each("/dist/intro.html", `\dist\intro.html`))
    expect planned()
      == ["keep | dist | the demo in ann/web/docs/DEMO.txt needs it", removed("web/dist")]
  })
}

test "a laptop's path in a generated folder's list keeps its tail, and holds nobody"
    with scenarios {
  with_tool(() => {
    for site in ["ann/admin", "ann/api", "ann/web"] { put_site(site) }
    put("ann/api/dist/DEMO.txt", "/Users/ann/hack/web/dist", at: build_time)
    reason = "the demo in ann/api/dist/DEMO.txt needs it"
    expect planned()
      == [removed("admin/dist"), "keep | api/dist | {reason}", "keep | web/dist | {reason}"]
  })
}

// A line of a demo list is a start and a path, with a slash before each.
table LineStart | text: Str {
  nothing       | ""
  docs          | "/docs"
  web           | "/web"
  wrong         | "/build"
  team          | "/ann"
  other_team    | "/../bob"
  heap          | "/here/heap/ann"
  laptop        | "/Users/ann/hack"
  outside       | "/../../../.."
  linked        | "/site"
}

const line_ends: List<Text> = ["/index.html", "/dist", "/dist/index.html", "/web/dist/app.js"]

// The simulated kernel says what's there, so this shares nothing with the atlas.
test "a line with a slash holds its team unless all of it is there, and then that stays" (
  start: LineStart,
  is_in_docs: Bool,
  has_backslashes: Bool,
) with scenarios {
  set_time_limit(120s)
  with_tool(() => {
    for site in ["ann/web", "bob"] { put_site(site) }
    for decoy in ["index.html", "ann/index.html", "ann/docs/index.html"] { put(decoy) }
    link("ann/site", "web")
    folders: List<Text> = if is_in_docs { ["ann/docs", "ann"] } else { ["ann"] }
    list = "{folders[0]}/DEMO.txt"
    for end in line_ends {
      path = start.text + end
      line = if has_backslashes { path.replace("/", "\\") } else { path }
      put(list, line)
      var ways = folders.map(folder => folder + path)
      if path.strip_prefix("/here/heap/") is some(inner) { ways.push(inner) }
      target = ways.filter_map(way => real_path(way)).first()
      rows = planned()
      expect rows.has(not_there(list, line)) == (target is none)
      if target is some(real) {
        expect rows == [("ann/", "web/dist"), ("bob/", "dist")].map(((team, folder)) => {
          is_shown = real.starts_with("/here/heap/{team}{folder}")
          if is_shown { "keep | {folder} | the demo in {list} needs it" } else { removed(folder) }
        })
      }
    }
  })
}
