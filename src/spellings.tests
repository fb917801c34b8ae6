// A path keeps its folder whatever escapes, punctuation or marks it's written with.
import server/scenarios
import ./heaps { lose, planned, put, put_site }
import ./main { with_tool }
import ./rows { demo, linked, removed }

test "a link keeps its folder if it has escapes, or characters that look like them" with scenarios {
  with_tool(() => {
    (site, page, text) = each(
      ("R&D", "a.html", `<script src="R&amp;D/dist/app.js"></script>`),
      (":)", "a.html", "<a href=./:)/dist>"),
      ("web(1)", "a.md", "[site](web(1)/dist/index.html)"),
      ("my_web", "a.md", `[site](my\_web/dist/index.html)`),
      ("'24", "a.md", "[site]('24/dist/index.html), the year's best"),
      ("C#", "a.js", `require("./C#/dist/app.js")`),
      ("my%20web", "a.js", `require("./my%20web/dist/app.js")`),
      ("my web", "a.html", `<img src="my%20web/dist/100%.png">`),
      ("web", "a.js", `page = "<img src=\"web/dist/big.png\">"`),
      ("web", "a.js", `import(/* webpackChunkName: "a" */ "./web/dist/app.js")`),
      ("web", "a.html", `<img src="gone/../web/dist/big.png">`),
      ("web", "a.html", `<meta http-equiv="refresh" content="0; web/dist/index.html">`),
    )
    put_site("ann/{site}")
    put("ann/{page}", text)
    expect planned() == [linked("{site}/dist", "ann/{page}")]
  })
}

test "a demo's path keeps its folder, though it has punctuation in it or after it" with scenarios {
  with_tool(() => {
    (site, text) = each(
      ("my web", `npx serve my\ web/dist`),
      ("web(1)", `npx serve "web(1)/dist"`),
      ("C#", "npx serve C#/dist; exit"),
      ("[old] web", `npx serve "[old] web/dist"`),
      ("my web", `npx serve "$(dirname "$0")/my web/dist"`),
      ("web", `start %~dp0web\dist\index.html`),
      ("web", "The site is in web/dist."),
    )
    put_site("ann/{site}")
    put("ann/DEMO.txt", "run")
    put("ann/run", text)
    expect planned() == [demo("{site}/dist")]
  })
}

// A piece of a folder's name, and how it has to be written in each language.
table Piece  | text: Str | html: Str  | script: Str | markdown: Str | style: Str {
  letter     | "é"       | "&eacute;" | "é"         | "%C3%A9"      | "é"
  space      | " y"      | "&#32;y"   | " y"        | "%20y"        | `\ y`
  ampersand  | "&"       | "&amp;"    | "&"         | "&amp;"       | "&"
  entity     | "&lt;"    | "&amp;lt;" | "&lt;"      | "%26lt;"      | "&lt;"
  pair       | "(1)"     | "(1)"      | "(1)"       | "(1)"         | `\(1\)`
  closing    | ")"       | ")"        | ")"         | `\)`          | `\)`
  apostrophe | "'"       | "&#x27;"   | `\'`        | "'"           | `\'`
  hash       | "#"       | "%23"      | "#"         | "%23"         | "%23"
  question   | "?"       | "%3f"      | "?"         | "%3F"         | "%3F"
  percent    | "%_"      | "%_"       | "%_"        | `%\_`         | "%_"
  encoded    | "%20"     | "%2520"    | "%20"       | "%2520"       | "%2520"
}

type Pieces = List<Piece> where it.size <= 4

type Language = html | script | markdown | style

fn Piece.written_in(self, language: Language) -> Str {
  match language {
    :html => @html
    :script => @script
    :markdown => @markdown
    :style => @style
  }
}

// In `text`, @ stands for the path.
table Context | language: Language | page: Str | text: Str {
  quoted      | :html              | "a.html"  | `<a href="@">`
  bare        | :html              | "a.html"  | `<a href=@>`
  entry       | :html              | "a.html"  | `<img srcset="a.png 1x, @ 2x">`
  refresh     | :html              | "a.html"  | `<meta http-equiv=refresh content="0;@">`
  in_a_string | :html              | "a.js"    | `write("<a href=\"@\">")`
  module      | :script            | "a.js"    | "import a from // built\n  '@'"
  lazy_module | :script            | "a.js"    | `import( /* "a" */ /* b */ '@')`
  node_module | :script            | "a.js"    | `require ('@')`
  inline      | :markdown          | "a.md"    | "(see [site](@))"
  angled      | :markdown          | "a.md"    | "[site](<@>)"
  definition  | :markdown          | "a.md"    | "[site]: @"
  address     | :style             | "a.css"   | `p { background: url(@); color: rgb(0,0,0) }`
}

test "a link keeps just its own folder, whatever that's called" (pieces: Pieces, has_detour: Bool)
    with scenarios {
  set_time_limit(120s)
  with_tool(() => {
    site = "x{pieces.map(piece => piece.text).join("")}x"
    put_site("ann/admin")
    put_site("ann/{site}")
    for context in Context.all {
      name = pieces.map(piece => piece.written_in(context.language)).join("")
      path = "./{if has_detour { "gone/../" } else { "" }}x{name}x/dist"
      put("ann/{context.page}", context.text.replace("@", path))
      expect planned() == [removed("admin/dist"), linked("{site}/dist", "ann/{context.page}")]
      lose("ann/{context.page}")
    }
  })
}

// How a script may write a path. In `text`, @ stands for it.
table Usage     | text: Str                   | has_escapes: Bool {
  double_quotes | `serve "@" && exit`         | false
  script_folder | `serve "$(dirname "$0")/@"` | false
  variable      | `serve "${HERE}/@"`         | false
  batch         | `start "" "%~dp0@"`         | false
  shell         | "serve @; exit"             | true
  option        | "serve --root=@|cat"        | true
  single_quotes | "serve('@')"                | true
  sentence      | "It's in @."                | true
}

test "a demo's script keeps just its own folder, whatever that's called" (pieces: Pieces)
    with scenarios {
  set_time_limit(120s)
  with_tool(() => {
    site = "{pieces.map(piece => piece.text).join("").trim()}x"
    put_site("ann/admin")
    put_site("ann/web/{site}")
    put("ann/web/DEMO.txt", "run")
    var escaped = ""
    for char in site.chars {
      escaped.add(if " &;()'?#".contains("{char}") { "\\{char}" } else { "{char}" })
    }

    for usage in Usage.all {
      put(
        "ann/web/run",
        usage.text.replace("@", "{if usage.has_escapes { escaped } else { site }}/dist"),
      )
      expect planned()
        == [removed("admin/dist"), "keep | web/{site}/dist | the demo in ann/web/DEMO.txt needs it"]
    }
  })
}

test "a listed Makefile, batch file or notebook keeps what it runs after a mark" with scenarios {
  with_tool(() => {
    for site in ["@f", "a", "b", "c", "d", "e", "f", "g"] { put_site("ann/{site}") }
    put("ann/DEMO.txt", "Makefile\nrun.bat\nshow.ipynb\n")
    put("ann/Makefile", "demo:\n\t@./a/dist/app.js\n\t+@-b/dist/app.js\n\tcat @f/dist/app.js\n")
    put("ann/run.bat", "@c\\dist\\index.html\r\n")
    put("ann/show.ipynb", `{"source": ["!./d/dist/app.js\n"]}`)
    put("ann/other.html", `<a href="@e/dist/index.html">`)
    put("ann/other.mk", "demo:\n\t@g/dist/app.js\n")
    expect planned() == ["@f", "a", "b", "c", "d", "e", "f", "g"].map(site => {
      if site is "e" | "g" { removed("{site}/dist") } else { demo("{site}/dist") }
    })
  })
}

// What make, a batch file or a notebook may put before a command.
table Mark | text: Str {
  silent   | "@"
  may_fail | "-"
  always   | "+"
  shell    | "!"
}

type Marks = List<Mark> where it.size <= 4

// Each way to write a command that's in the site's dist. In `text`, ^ stands for its marks, which
// may be a part of the site's name if they're right before it.
table Invocation | site: Str | text: Str                          | may_be_name: Bool {
  plain          | "web"     | "demo:\n\t^web/dist/app.js --fast" | true
  windows        | "web"     | `^web\dist\index.html`             | true
  sentence       | "web"     | "Run ^web/dist!"                   | true
  starting_place | "web"     | "^web ^dist"                       | true
  quoted         | "my site" | `"^my site/dist/app.js"`           | true
  escaped        | "my site" | `^my\ site/dist/app.js`            | true
  dotted         | "web"     | `"^./web/dist/app.js\n"`           | false
  variable       | "web"     | "^$HERE/web/dist/app.js"           | false
  batch          | "web"     | `^%~dp0web\dist\index.html`        | false
  whole          | "web"     | "^/Users/ann/hack/web/dist/app.js" | false
}

test "a demo's word keeps just what it names as written, or with none of its marks" (marks: Marks)
    with scenarios {
  set_time_limit(120s)
  with_tool(() => {
    run = marks.map(mark => mark.text).join("")
    names = List
      .filled_by(run.size + 1, at => Text(run[at..]))
      .flat_map(start => ["{start}my site", "{start}web"])
      .sorted()
    for site in names { put_site("ann/{site}") }
    put("ann/DEMO.txt", "run")
    for invocation in Invocation.all {
      put("ann/run", invocation.text.replace("^", run))
      expect planned() == names.map(site => {
        is_named =
          site == invocation.site or (invocation.may_be_name and site == run + invocation.site)
        if is_named { demo("{site}/dist") } else { removed("{site}/dist") }
      })
    }
  })
}
