// These tests run the real main on a simulated machine.
import server/scenarios { CommandResult, run_command, write_file }
import ./heaps { build_time, link, lose, planned, put, put_project, put_site, real_path, Saved }
import ./rows { demo, linked, not_there, remove_dist, remove_packages, removed }

// Runs a scene on a machine that has the program, and these recipes in recipes.json.
pub fn with_recipes(recipes: [u8], scene: fn()) {
  scenarios.run(main, autostart: false, files: [("recipes.json", recipes)], scene)
}

pub fn with_tool(scene: fn()) { with_recipes(heaps.recipes_file, scene) }

fn refusal(reason: Str) -> CommandResult {
  CommandResult { exit_code: 2, stderr: "declutter: {reason}\n" }
}

test "recipes or a heap that can't be used stop the run" with scenarios {
  with_tool(() => {
    write_file("bad.json", `{"recipes": [{}]}`)
    expect run_command("plan heap -r bad.json")
      == refusal(`can't use the recipes: "recipes[0].name": is needed`)
    expect run_command("plan heap -r none.json")
      == refusal(`can't use the recipes: "none.json": no such file or folder`)
    expect run_command("plan heap -r recipes.json") == refusal(`"heap": no such file or folder`)
  })
}

test "a folder stays if it's a demo, has one in it or is in one" with scenarios {
  with_tool(() => {
    put_project("ann")
    put_project("ann/web")
    put("ann/DEMO.txt", each("web\ndist", "./web/\ndist/app.js\n", "/Web\r\ndist\\app.js\r\n"))
    expect planned() == [demo("dist"), remove_packages, demo("web/dist"), demo("web/node_modules")]
  })
}

test "a demo list that names something missing puts its team on hold" with scenarios {
  with_tool(() => {
    put_project("ann")
    put_project("bob")
    put("ann/docs/demo.txt", "# our site\nhttps://example.org\ndsit\n")
    link("ann/dist/pad", "../../bob/node_modules/pad")
    expect planned() == [
      "on hold: ann/docs/demo.txt lists dsit, which isn't there",
      "keep | dist | the team is on hold",
      "keep | node_modules | the team is on hold",
      remove_dist,
      linked("node_modules", "ann/dist/pad"),
    ]
  })
}

test "a demo list that's a link to no file puts only its own team on hold" with scenarios {
  with_tool(() => {
    put_project("ann")
    put_site("bob")
    (target, reason) = each(("/gone", "no such file or folder"), ("src", "it's a folder"))
    link("ann/DEMO.txt", target)
    expect planned() == [
      "on hold: can't read ann/DEMO.txt: {reason}",
      "keep | dist | the team is on hold",
      "keep | node_modules | the team is on hold",
      remove_dist,
    ]
  })
}

test "a demo list counts at the top of the heap, and inside a generated folder" with scenarios {
  with_tool(() => {
    put_project("ann")
    put_project("bob")
    put("DEMO.txt", "bob/node_modules")
    put("ann/dist/demo.txt", "app.js\nOpen it in a browser.", at: build_time)
    expect planned() == [
      "keep | dist | the demo in ann/dist/demo.txt needs it",
      remove_packages,
      remove_dist,
      "keep | node_modules | the demo in DEMO.txt needs it",
    ]
  })
}

test "a demo's pages and scripts are followed from file to file" with scenarios {
  with_tool(() => {
    put_project("ann")
    put_project("ann/web")
    put("ann/DEMO.txt", "bin/run.sh")
    put("ann/bin/run.sh", "cd ..; node $ROOT/web/server.js")
    put("ann/web/server.js", `require("./routes")`)
    put("ann/web/routes/index.js", `app.use(express.static("dist"))`)
    expect planned()
      == [demo("dist"), remove_packages, demo("web/dist"), "remove | web/node_modules | npm"]
  })
}

test "a slash in a demo list is the team's own top" with scenarios {
  with_tool(() => {
    put_project("ann")
    put_project("bob")
    put("ann/DEMO.txt", "/")
    expect planned() == [demo("dist"), demo("node_modules"), remove_dist, remove_packages]
  })
}

test "a demo's script keeps a folder whose program is a link out of the heap" with scenarios {
  with_tool(() => {
    put_project("ann")
    put("ann/DEMO.txt", "run.sh")
    put("ann/run.sh", "node_modules/.bin/node src/app.js")
    link("ann/node_modules/.bin/node", "/usr/bin/node22")
    expect planned() == [remove_dist, demo("node_modules")]
  })
}

test "a demo keeps the folder that it starts" with scenarios {
  with_tool(() => {
    put_site("ann/admin")
    put_site("ann/web")
    put("ann/web/serve.js", `app.use(express.static("dist"))`)
    (file, text) = each(
      ("run.bat", `start web\dist\index.html`),
      ("run.sh", "cd web && npx serve dist"),
      ("server.js", `app.use(express.static(path.join(__dirname, "web", "dist")))`),
      ("index.html", `<base href="web/"><script src="dist/app.js"></script>`),
      ("run.sh", "cd web && node serve.js"),
      ("run.py", `serve(HERE + "\\web\\dist")`),
    )
    put("ann/DEMO.txt", file)
    put("ann/{file}", text)
    expect planned() == [removed("admin/dist"), demo("web/dist")]
  })
}

test "a demo's folders lead on from each other, in any order" with scenarios {
  with_tool(() => {
    put_site("ann/apps/admin")
    put_site("ann/apps/web")
    put("ann/DEMO.txt", "server.js")
    names = each(`"apps", "web", "dist"`, `"dist", "web", "apps"`)
    put("ann/server.js", "app.use(express.static(path.join(__dirname, {names})))")
    expect planned() == [removed("apps/admin/dist"), demo("apps/web/dist")]
  })
}

test "a backslash is a slash in a name with a space, and on the way to another team"
    with scenarios {
  with_tool(() => {
    put_site("ann/my site")
    put_site("bob/web")
    put("ann/DEMO.txt", "run.bat")
    put("ann/run.bat", `start "my site\dist\index.html" & start ..\bob\web\dist\index.html`)
    expect planned() == [demo("my site/dist"), demo("web/dist")]
  })
}

test "another team's folder is no starting place for a demo's words" with scenarios {
  with_tool(() => {
    put_site("bob/web")
    put("ann/DEMO.txt", "run.sh")
    put("ann/run.sh", each("cd ../bob/web && serve dist", "cd .. && serve bob/web/dist"))
    expect planned() == [removed("web/dist")]
  })
}

test "a named folder isn't taken whole, or used for another file's words" with scenarios {
  with_tool(() => {
    put_site("ann/admin")
    put_site("ann/web")
    put("ann/DEMO.txt", "a.txt\nb.txt\nindex.html")
    put("ann/a.txt", "Made for the web")
    put("ann/b.txt", "We left out dist")
    put("ann/index.html", `<img src="admin/dist/index.html">`)
    expect planned() == [demo("admin/dist"), removed("web/dist")]
  })
}

test "a package that a demo imports by its name alone keeps nothing" with scenarios {
  with_tool(() => {
    put_project("ann/web")
    put("ann/DEMO.txt", "server.js")
    put("ann/server.js", `import pad from "pad"; process.chdir("web")`)
    expect planned() == [removed("web/dist"), removed("web/node_modules")]
  })
}

// A small heap for drawn demos. Ann lists her two scripts, and web/serve.js has to be reached.
const sites: List<Text> = ["ann/apps", "ann/apps/my site", "ann/apps/web", "ann/web", "bob/web"]
const listed_scripts: List<Text> = ["ann/run.sh", "ann/apps/run.bat"]
const inner_script = "ann/web/serve.js"

table Name | text: Str {
  apps     | "apps"
  web      | "web"
  my_site  | "my site"
  dist     | "dist"
  script   | "serve.js"
  up       | ".."
  to_bob   | "../bob"
}

data Word { first: Name, second: Name?, has_backslashes: Bool }

// Only its first name may go up, so that it stays in the heap.
fn Word.names(self) -> List<Text> {
  var names = @first.text.split('/').map(name => Text(name))
  if @second is some(name) and name is not :up | :to_bob { names.push(name.text) }
  names
}

fn Word.written(self) -> Text {
  "\"{@names().join(if @has_backslashes { "\\" } else { "/" })}\""
}

// A backslash may stand for a slash, or may just end a word, as a space does.
fn Word.readings(self) -> List<List<Text>> {
  var readings: List<List<Text>> = [@names()]
  if @has_backslashes {
    for name in @names() {
      if not name.has(' ') { readings.push([name]) }
    }
  }

  readings
}

// README.md's rules on where a demo's paths start, as a slow model. It returns each place that a
// script's paths go through, which is one of the heap's or else leads nowhere.
fn places_reached(script: Str, words: [Word]) -> Set<Text> {
  var folders = Set.of(["ann", "bob"].map(team => Text(team))), reached = Set<Text>()
  for site in sites { folders.extend([site, "{site}/dist"]) }

  var starts = folders.filter(folder => script.starts_with("{folder}/"))
  for _ in 0..folders.size {
    for start in starts.keys() {
      for names in words.flat_map(word => word.readings()) {
        var at = start.split('/').map(name => Text(name))
        for name in names {
          if name == ".." { _ = at.pop() } else { at.push(name) }
          if at.join("/") != inner_script { reached.add(at.join("/")) }
        }

        // A file is only reached by a path that ends there.
        reached.add(at.join("/"))

        if at.first() == "ann" and folders.has(at.join("/")) { starts.add(at.join("/")) }
      }
    }
  }

  reached
}

test "a demo keeps just the folders that its words lead to" (
  first: List<Word>,
  second: List<Word>,
  inner: List<Word>,
) with scenarios {
  with_tool(() => {
    for site in sites { put_site(site) }
    put("ann/DEMO.txt", "run.sh\napps/run.bat")
    var reached = Set<Text>()
    for (script, words) in [
      (listed_scripts[0], first),
      (listed_scripts[1], second),
      (inner_script, inner),
    ] {
      put(script, words.map(word => word.written()).join(", "))
      if listed_scripts.has(script) or reached.has(script) {
        reached.add_all(places_reached(script, words))
      }
    }

    expect planned() == sites.map(site => {
      folder = "{site.cut('/').1 else ""}/dist"
      if reached.has("{site}/dist") { demo(folder) } else { removed(folder) }
    })
  })
}

test "a path that goes on through a file doesn't make it part of a demo" with scenarios {
  with_tool(() => {
    put_site("ann/web")
    put("ann/DEMO.txt", "run.sh")
    put("ann/run.sh", `"..\bob\web", "serve.js/apps"`)
    put("ann/web/serve.js", `"web/dist"`)
    expect planned() == [removed("web/dist")]
  })
}

test "a demo's script goes by the team that it's in, or by any at the top of the heap"
    with scenarios {
  with_tool(() => {
    put_site("bob/web")
    put("ann/DEMO.txt", "../bob/run.sh\n../run.sh")
    put("bob/run.sh")
    put("run.sh")
    (script, text) =
      each(("bob/run.sh", "cd web; serve dist"), ("run.sh", "cd bob/web; serve dist"))
    put(script, text)
    expect planned() == [demo("web/dist")]
  })
}

test "a line of a demo list may be a whole path or an address, but can't go through a file"
    with scenarios {
  with_tool(() => {
    put_site("ann/web")
    put("ann/DEMO.txt", "http://localhost:3000\n/here/heap/ann/web/dist")
    expect planned() == [demo("web/dist")]
    put("ann/DEMO.txt", "web/package.json/dist")
    expect planned() == [
      "on hold: ann/DEMO.txt lists web/package.json/dist, which isn't there",
      "keep | web/dist | the team is on hold",
    ]
  })
}

test "a wrong line with a slash holds its team, though some other file has its last name"
    with scenarios {
  with_tool(() => {
    for team in ["ann", "bob"] { put_site("{team}/web") }
    put("ann/DEMO.txt", "/dist/index.html\n")
    put("ann/index.html")
    put("bob/DEMO.txt", "/build/index.html\n")
    put("index.html")
    expect planned() == [
      not_there("ann/DEMO.txt", "/dist/index.html"),
      "keep | web/dist | the team is on hold",
      not_there("bob/DEMO.txt", "/build/index.html"),
      "keep | web/dist | the team is on hold",
    ]
  })
}

test "a line with a slash may start above its list, but a laptop's path holds its team"
    with scenarios {
  with_tool(() => {
    for site in ["ann/api", "ann/web", "bob/api", "bob/web"] { put_site(site) }
    put("ann/docs/DEMO.txt", "/web/dist/index.html\n")
    put("bob/DEMO.txt", "/Users/bob/hack/web/dist\n")
    expect planned() == [
      removed("api/dist"),
      "keep | web/dist | the demo in ann/docs/DEMO.txt needs it",
      not_there("bob/DEMO.txt", "/Users/bob/hack/web/dist"),
      "keep | api/dist | the team is on hold",
      "keep | web/dist | the demo in bob/DEMO.txt needs it; the team is on hold",
    ]
  })
}

// A line of a demo list is a start and a path, with a slash before each.
table LineStart | text: Str {
  nothing       | ""
  docs          | "/docs"
  web           | "/web"
  wrong         | "/build"
  team          | "/ann"
  other_team    | "/../bob"
  heap          | "/here/heap/ann"
  laptop        | "/Users/ann/hack"
  outside       | "/../../../.."
  linked        | "/site"
}

const line_ends: List<Text> = ["/index.html", "/dist", "/dist/index.html", "/web/dist/app.js"]

// The simulated kernel says what's there, so this shares nothing with the atlas.
test "a line with a slash holds its team unless all of it is there, and then that stays" (
  start: LineStart,
  is_in_docs: Bool,
  has_backslashes: Bool,
) with scenarios {
  set_time_limit(120s)
  with_tool(() => {
    for site in ["ann/web", "bob"] { put_site(site) }
    for decoy in ["index.html", "ann/index.html", "ann/docs/index.html"] { put(decoy) }
    link("ann/site", "web")
    folders: List<Text> = if is_in_docs { ["ann/docs", "ann"] } else { ["ann"] }
    list = "{folders[0]}/DEMO.txt"
    for end in line_ends {
      path = start.text + end
      line = if has_backslashes { path.replace("/", "\\") } else { path }
      put(list, line)
      var ways = folders.map(folder => folder + path)
      if path.strip_prefix("/here/heap/") is some(inner) { ways.push(inner) }
      target = ways.filter_map(way => real_path(way)).first()
      rows = planned()
      expect rows.has(not_there(list, line)) == (target is none)
      if target is some(real) {
        expect rows == [("ann/", "web/dist"), ("bob/", "dist")].map(((team, folder)) => {
          is_shown = real.starts_with("/here/heap/{team}{folder}")
          if is_shown { "keep | {folder} | the demo in {list} needs it" } else { removed(folder) }
        })
      }
    }
  })
}

test "a line with a slash may go through a laptop's link, but may lose no name of its own there"
    with scenarios {
  with_tool(() => {
    put_site("ann/web")
    put("ann/index.html")
    link("ann/home", "/Users/ann/hack")
    put("ann/DEMO.txt", "/home/web/dist/index.html")
    expect planned() == [demo("web/dist")]
    put("ann/DEMO.txt", "/home/dist/index.html")
    expect planned() == [
      not_there("ann/DEMO.txt", "/home/dist/index.html"),
      "keep | web/dist | the team is on hold",
    ]
  })
}

test "a line with a slash keeps nothing above its list that only a part of it goes through"
    with scenarios {
  with_tool(() => {
    for site in ["ann", "ann/web"] { put_site(site) }
    put("ann/dist/intro.html", at: build_time)
    put("ann/web/docs/DEMO.txt", each("/dist/intro.html", `\dist\intro.html`))
    expect planned()
      == ["keep | dist | the demo in ann/web/docs/DEMO.txt needs it", removed("web/dist")]
  })
}

test "a laptop's path in a generated folder's list keeps its tail, and holds nobody"
    with scenarios {
  with_tool(() => {
    for site in ["ann/admin", "ann/api", "ann/web"] { put_site(site) }
    put("ann/api/dist/DEMO.txt", "/Users/ann/hack/web/dist", at: build_time)
    reason = "the demo in ann/api/dist/DEMO.txt needs it"
    expect planned()
      == [removed("admin/dist"), "keep | api/dist | {reason}", "keep | web/dist | {reason}"]
  })
}

test "a demo's link leads to each file that a browser or a bundler may take it for" with scenarios {
  with_tool(() => {
    put_site("ann/web")
    put("ann/DEMO.txt", "main.js")
    put("ann/main.js", `import "./lib"`)
    extension = each("html", "htm", "js", "mjs", "cjs", "jsx", "ts", "tsx", "json")
    ending = "{each("", "/index")}.{extension}"
    put("ann/lib.html")
    put("ann/lib{ending}", "web/dist")
    expect planned() == [demo("web/dist")]
  })
}

test "a demo's file is searched unless it's a source map or is binary" with scenarios {
  with_tool(() => {
    put_site("ann/web")
    (file, start, is_searched) = each(
      ("app.js.map", "", false),
      ("map.js", "", true),
      ("app.bin", "\0", false),
      ("app.js", "{" ".repeat(1024)}\0", true),
    )
    put("ann/DEMO.txt", file)
    put("ann/{file}", "{start} web/dist")
    expect planned() == [if is_searched { demo("web/dist") } else { removed("web/dist") }]
  })
}

test "an encoded link in a demo counts in any file, and may name a starting place" with scenarios {
  with_tool(() => {
    put_site("ann/my web")
    put("ann/DEMO.txt", "notes.txt")
    put("ann/notes.txt", each("[site]: my%20web/dist", `<base href="my%20web/"><img src="dist/a">`))
    expect planned() == [demo("my web/dist")]
  })
}

test "a demo's script from Windows keeps the folder that it starts" with scenarios {
  with_tool(() => {
    put_site("ann/web")
    put("ann/DEMO.txt", "run.ps1")
    put("ann/run.ps1", each(Saved.little_endian, Saved.marked).bytes(`web/dist/index.html`))
    expect planned() == [demo("web/dist")]
  })
}

test "a link keeps its folder if it has escapes, or characters that look like them" with scenarios {
  with_tool(() => {
    (site, page, text) = each(
      ("R&D", "a.html", `<script src="R&amp;D/dist/app.js"></script>`),
      (":)", "a.html", "<a href=./:)/dist>"),
      ("web(1)", "a.md", "[site](web(1)/dist/index.html)"),
      ("my_web", "a.md", `[site](my\_web/dist/index.html)`),
      ("'24", "a.md", "[site]('24/dist/index.html), the year's best"),
      ("C#", "a.js", `require("./C#/dist/app.js")`),
      ("my%20web", "a.js", `require("./my%20web/dist/app.js")`),
      ("my web", "a.html", `<img src="my%20web/dist/100%.png">`),
      ("web", "a.js", `page = "<img src=\"web/dist/big.png\">"`),
      ("web", "a.js", `import(/* webpackChunkName: "a" */ "./web/dist/app.js")`),
      ("web", "a.html", `<img src="gone/../web/dist/big.png">`),
      ("web", "a.html", `<meta http-equiv="refresh" content="0; web/dist/index.html">`),
    )
    put_site("ann/{site}")
    put("ann/{page}", text)
    expect planned() == [linked("{site}/dist", "ann/{page}")]
  })
}

// A piece of a folder's name, and how it has to be written in each language.
table Piece  | text: Str | html: Str  | script: Str | markdown: Str | style: Str {
  letter     | "é"       | "&eacute;" | "é"         | "%C3%A9"      | "é"
  space      | " y"      | "&#32;y"   | " y"        | "%20y"        | `\ y`
  ampersand  | "&"       | "&amp;"    | "&"         | "&amp;"       | "&"
  entity     | "&lt;"    | "&amp;lt;" | "&lt;"      | "%26lt;"      | "&lt;"
  pair       | "(1)"     | "(1)"      | "(1)"       | "(1)"         | `\(1\)`
  closing    | ")"       | ")"        | ")"         | `\)`          | `\)`
  apostrophe | "'"       | "&#x27;"   | `\'`        | "'"           | `\'`
  hash       | "#"       | "%23"      | "#"         | "%23"         | "%23"
  question   | "?"       | "%3f"      | "?"         | "%3F"         | "%3F"
  percent    | "%_"      | "%_"       | "%_"        | `%\_`         | "%_"
  encoded    | "%20"     | "%2520"    | "%20"       | "%2520"       | "%2520"
}

type Pieces = List<Piece> where it.size <= 4
type Language = html | script | markdown | style

fn Piece.written_in(self, language: Language) -> Str {
  match language {
    :html => @html
    :script => @script
    :markdown => @markdown
    :style => @style
  }
}

// In `text`, @ stands for the path.
table Context | language: Language | page: Str | text: Str {
  quoted      | :html              | "a.html"  | `<a href="@">`
  bare        | :html              | "a.html"  | `<a href=@>`
  entry       | :html              | "a.html"  | `<img srcset="a.png 1x, @ 2x">`
  refresh     | :html              | "a.html"  | `<meta http-equiv=refresh content="0;@">`
  in_a_string | :html              | "a.js"    | `write("<a href=\"@\">")`
  module      | :script            | "a.js"    | "import a from // built\n  '@'"
  lazy_module | :script            | "a.js"    | `import( /* "a" */ /* b */ '@')`
  node_module | :script            | "a.js"    | `require ('@')`
  inline      | :markdown          | "a.md"    | "(see [site](@))"
  angled      | :markdown          | "a.md"    | "[site](<@>)"
  definition  | :markdown          | "a.md"    | "[site]: @"
  address     | :style             | "a.css"   | `p { background: url(@); color: rgb(0,0,0) }`
}

test "a link keeps just its own folder, whatever that's called" (pieces: Pieces, has_detour: Bool)
    with scenarios {
  set_time_limit(120s)
  with_tool(() => {
    site = "x{pieces.map(piece => piece.text).join("")}x"
    put_site("ann/admin")
    put_site("ann/{site}")
    for context in Context.all {
      name = pieces.map(piece => piece.written_in(context.language)).join("")
      path = "./{if has_detour { "gone/../" } else { "" }}x{name}x/dist"
      put("ann/{context.page}", context.text.replace("@", path))
      expect planned() == [removed("admin/dist"), linked("{site}/dist", "ann/{context.page}")]
      lose("ann/{context.page}")
    }
  })
}

test "a demo's path keeps its folder, though it has punctuation in it or after it" with scenarios {
  with_tool(() => {
    (site, text) = each(
      ("my web", `npx serve my\ web/dist`),
      ("web(1)", `npx serve "web(1)/dist"`),
      ("C#", "npx serve C#/dist; exit"),
      ("[old] web", `npx serve "[old] web/dist"`),
      ("my web", `npx serve "$(dirname "$0")/my web/dist"`),
      ("web", `start %~dp0web\dist\index.html`),
      ("web", "The site is in web/dist."),
    )
    put_site("ann/{site}")
    put("ann/DEMO.txt", "run")
    put("ann/run", text)
    expect planned() == [demo("{site}/dist")]
  })
}

test "a listed Makefile, batch file or notebook keeps what it runs after a mark" with scenarios {
  with_tool(() => {
    for site in ["@f", "a", "b", "c", "d", "e", "f", "g"] { put_site("ann/{site}") }
    put("ann/DEMO.txt", "Makefile\nrun.bat\nshow.ipynb\n")
    put("ann/Makefile", "demo:\n\t@./a/dist/app.js\n\t+@-b/dist/app.js\n\tcat @f/dist/app.js\n")
    put("ann/run.bat", "@c\\dist\\index.html\r\n")
    put("ann/show.ipynb", `{"source": ["!./d/dist/app.js\n"]}`)
    put("ann/other.html", `<a href="@e/dist/index.html">`)
    put("ann/other.mk", "demo:\n\t@g/dist/app.js\n")
    expect planned() == ["@f", "a", "b", "c", "d", "e", "f", "g"].map(site => {
      if site is "e" | "g" { removed("{site}/dist") } else { demo("{site}/dist") }
    })
  })
}

test "a mark at the start of a demo list's line is part of its name" with scenarios {
  with_tool(() => {
    put_site("ann/web")
    put("ann/DEMO.txt", "-web/dist")
    expect planned() == [
      "on hold: ann/DEMO.txt lists -web/dist, which isn't there",
      "keep | web/dist | the team is on hold",
    ]
  })
}

// How a script may write a path. In `text`, @ stands for it.
table Usage     | text: Str                   | has_escapes: Bool {
  double_quotes | `serve "@" && exit`         | false
  script_folder | `serve "$(dirname "$0")/@"` | false
  variable      | `serve "${HERE}/@"`         | false
  batch         | `start "" "%~dp0@"`         | false
  shell         | "serve @; exit"             | true
  option        | "serve --root=@|cat"        | true
  single_quotes | "serve('@')"                | true
  sentence      | "It's in @."                | true
}

test "a demo's script keeps just its own folder, whatever that's called" (pieces: Pieces)
    with scenarios {
  set_time_limit(120s)
  with_tool(() => {
    site = "{pieces.map(piece => piece.text).join("").trim()}x"
    put_site("ann/admin")
    put_site("ann/web/{site}")
    put("ann/web/DEMO.txt", "run")
    var escaped = ""
    for char in site.chars {
      escaped.add(if " &;()'?#".contains("{char}") { "\\{char}" } else { "{char}" })
    }

    for usage in Usage.all {
      put(
        "ann/web/run",
        usage.text.replace("@", "{if usage.has_escapes { escaped } else { site }}/dist"),
      )
      expect planned()
        == [removed("admin/dist"), "keep | web/{site}/dist | the demo in ann/web/DEMO.txt needs it"]
    }
  })
}

// What make, a batch file or a notebook may put before a command.
table Mark | text: Str {
  silent   | "@"
  may_fail | "-"
  always   | "+"
  shell    | "!"
}

type Marks = List<Mark> where it.size <= 4

// Each way to write a command that's in the site's dist. In `text`, ^ stands for its marks, which
// may be a part of the site's name if they're right before it.
table Invocation | site: Str | text: Str                          | may_be_name: Bool {
  plain          | "web"     | "demo:\n\t^web/dist/app.js --fast" | true
  windows        | "web"     | `^web\dist\index.html`             | true
  sentence       | "web"     | "Run ^web/dist!"                   | true
  starting_place | "web"     | "^web ^dist"                       | true
  quoted         | "my site" | `"^my site/dist/app.js"`           | true
  escaped        | "my site" | `^my\ site/dist/app.js`            | true
  dotted         | "web"     | `"^./web/dist/app.js\n"`           | false
  variable       | "web"     | "^$HERE/web/dist/app.js"           | false
  batch          | "web"     | `^%~dp0web\dist\index.html`        | false
  whole          | "web"     | "^/Users/ann/hack/web/dist/app.js" | false
}

test "a demo's word keeps just what it names as written, or with none of its marks" (marks: Marks)
    with scenarios {
  set_time_limit(120s)
  with_tool(() => {
    run = marks.map(mark => mark.text).join("")
    names = List
      .filled_by(run.size + 1, at => Text(run[at..]))
      .flat_map(start => ["{start}my site", "{start}web"])
      .sorted()
    for site in names { put_site("ann/{site}") }
    put("ann/DEMO.txt", "run")
    for invocation in Invocation.all {
      put("ann/run", invocation.text.replace("^", run))
      expect planned() == names.map(site => {
        is_named =
          site == invocation.site or (invocation.may_be_name and site == run + invocation.site)
        if is_named { demo("{site}/dist") } else { removed("{site}/dist") }
      })
    }
  })
}

test "a demo's script that names a folder by its whole path keeps it" with scenarios {
  with_tool(() => {
    put_site("ann/web")
    put("ann/DEMO.txt", "run.sh")
    put("ann/run.sh", "npx serve /here/heap/ann/web/dist")
    expect planned() == [demo("web/dist")]
  })
}

// Each thing that can name a path. In `text`, @ stands for it.
table Namer      | file: Str  | text: Str                          | is_demo: Bool {
  symbolic_link  | "to"       | "@/dist"                           | false
  page           | "a.html"   | `<img src="@/dist/big.png">`       | false
  file_address   | "a.md"     | "[site](file://@/dist/index.html)" | false
  list           | "DEMO.txt" | "@/dist"                           | true
  demo_page      | "run"      | `<a href="file://@/%64ist">`       | true
  script         | "run"      | "serve @/dist"                     | true
  starting_place | "run"      | "cd @ && serve dist"               | true
  file_argument  | "run"      | "open file://@/dist"               | true
}

// Ann names a path to her site, and the site's dist has to stay while her other one goes.
fn Namer.keeps(self, site: Str, path: Str) {
  put_site("ann/admin")
  put_site("ann/{site}")
  if @is_demo { put("ann/DEMO.txt", "run") }
  text = @text.replace("@", path)
  if self is :symbolic_link { link("ann/{@file}", text) } else { put("ann/{@file}", text) }
  kept = if @is_demo { demo("{site}/dist") } else { linked("{site}/dist", "ann/{@file}") }
  expect planned().sorted() == [kept, removed("admin/dist")]
}

test "a whole path keeps the same folder, whatever names it" with scenarios {
  with_tool(() => {
    path = each("/here/heap/ann/web", "/another/name/ann/web", "/Users/ann/hack/web")
    namer = each(Namer.all)
    if namer is :list and not path.starts_with("/here/heap/") {
      for site in ["ann/admin", "ann/web"] { put_site(site) }
      put("ann/DEMO.txt", "{path}/dist")
      expect planned() == [
        not_there("ann/DEMO.txt", "{path}/dist"),
        "keep | admin/dist | the team is on hold",
        "{demo("web/dist")}; the team is on hold",
      ]
    } else {
      namer.keeps("web", path)
    }
  })
}

// A Mac takes all of these for one name. Its archives often have an accent as its own character.
const one_name: List<Text> = ["caf\u{e9}", "CAF\u{c9}", "cafe\u{301}", "CafE\u{301}"]

test "a link from a Mac keeps a folder that has an accent in its name" with scenarios {
  with_tool(() => {
    site = each(one_name[1], one_name[2])
    put_site("ann/{site}")
    put("ann/a.html", "<img src='{one_name[0]}/dist/big.png'>")
    expect planned() == [linked("{site}/dist", "ann/a.html")]
  })
}

test "each spelling of a name leads to each other, whatever names it" with scenarios {
  set_time_limit(120s)
  with_tool(() => {
    namer = each(Namer.symbolic_link, Namer.page, Namer.list, Namer.script, Namer.starting_place)
    namer.keeps(each(one_name), each(one_name))
  })
}

test "a demo that imports a folder keeps what its index.tsx needs" with scenarios {
  with_tool(() => {
    put_site("ann/web")
    put("ann/DEMO.txt", "main.tsx")
    put("ann/main.tsx", `import App from "./app"`)
    put("ann/app/index.tsx", `fetch("/web/dist/big.png")`)
    expect planned() == [demo("web/dist")]
  })
}

test "a dataset's first line and its last keep a folder between them" with scenarios {
  with_tool(() => {
    put_site("ann/admin")
    put_site("ann/web")
    put("ann/DEMO.txt", "app.py")
    put("ann/app.py", `read_csv("data.csv")`)
    put("ann/data.csv", "dist,score\n17,0.134364\n18,0.847434\nweb,0.763775\n")
    expect planned() == [removed("admin/dist"), demo("web/dist")]
  })
}
