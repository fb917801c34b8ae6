// Which links in a page keep a folder, in each form that they may have.
import server/scenarios
import ./heaps { build_time, lose, planned, put, put_project, put_site, Saved }
import ./main { with_tool }
import ./rows { demo, linked, remove_dist, remove_packages, removed }

test "a page or a script that links into a folder keeps it" with scenarios {
  with_tool(() => {
    put_project("ann")
    (source, text) = each(
      ("ann/index.html", `<script src="dist/app.js?v=2"></script>`),
      ("ann/docs/a/page.HTM", `<a href="/dist/">`),
      ("ann/src/main.ts", `import { run } from "../dist/app"`),
      ("ann/README.md", "[Try it](dist/app.js)"),
      ("index.html", `<iframe src="ann/dist/app.js">`),
    )
    put(source, text)
    expect planned() == [linked("dist", source), remove_packages]
  })
}

test "each kind of page is searched, and a percent sign may be just that" with scenarios {
  with_tool(() => {
    put_site("ann/100%")
    extension = each(
      "html",
      "htm",
      "svg",
      "css",
      "scss",
      "md",
      "js",
      "mjs",
      "cjs",
      "jsx",
      "ts",
      "tsx",
      "vue",
      "svelte",
    )
    put("ann/a.{extension}", "url(100%/dist/big.png)")
    expect planned() == [linked("100%/dist", "ann/a.{extension}")]
  })
}

test "each plain link in a page keeps its folder, in a demo and outside one" with scenarios {
  with_tool(() => {
    put_site("ann/admin")
    put_site("ann/web")
    (page, text) = each(
      ("index.html", `<meta http-equiv="refresh" content="0; url=web/dist/index.html">`),
      ("index.html", `<img srcset="small.png 1x, web/dist/big.png 2x">`),
      ("index.html", `<script src = "web/dist/app.js"></script>`),
      ("index.html", `<object data="web/dist/index.html"></object>`),
      ("app.jsx", `<img src={"web/dist/big.png"} />`),
      ("index.html", `<script src="web\dist\app.js"></script>`),
      ("README.md", "See [our site][site].\n\n[site]: web/dist/index.html\n"),
      ("README.md", "[site](<web/dist/my page.html>)"),
    )
    put("ann/{page}", text)
    expect planned() == [removed("admin/dist"), linked("web/dist", "ann/{page}")]
    put("ann/DEMO.txt", page)
    expect planned() == [removed("admin/dist"), demo("web/dist")]
  })
}

test "a source that only names a folder or a package doesn't keep it" with scenarios {
  with_tool(() => {
    put_project("ann")
    put("ann/.gitignore", "node_modules\ndist/\n")
    put("ann/package.json", `{"main": "dist/app.js"}`)
    put("ann/README.md", "The site is built from src into dist/app.js. [Home](./)")
    put("ann/src/app.js", `import pad from "pad"; img.src="https://cdn.example/dist/app.js"`)
    put("ann/dist/app.js", `require("../node_modules/pad")`, at: build_time)
    expect planned() == [remove_dist, remove_packages]
  })
}

test "outside a demo, prose, a shell script, a setting or a call keeps nothing" with scenarios {
  with_tool(() => {
    put_site("ann/web")
    put("ann/README.md", "Build it, and open web/dist/index.html.\n")
    put("ann/run.sh", "cd web && npx serve dist\n")
    put("ann/server.js", `app.use(express.static("web/dist"))`)
    put("ann/NOTES.md", "Set src = web/dist or url=web/dist, as in [this]: web/dist\n")
    put("ann/index.html", `<p x-data="web/dist" content="web/dist"><a href="/go?url=web/dist">`)
    put(
      "ann/config.js",
      """
        for (let i=0;i<n;i++) \{ page.href = web/dist \}
        const src = "web/dist", url = "web/dist", data="web/dist"
        options.data = "web/dist"
        const folders = \{
          [key]: web/dist
        \}
        """,
    )
    expect planned() == [removed("web/dist")]
  })
}

// The forms that README.md lists. In `text`, ~ stands for the sign and ^ for the quoted path, or @
// for the path alone.
table Form       | page: Str  | text: Str {
  source         | "a.html"   | `<script defer SRC~^></script>`
  reference      | "a.svg"    | `<a title="a > b" xlink:href~^>`
  poster         | "a.vue"    | `<video :muted="a<b" poster~^ loop>`
  object         | "a.htm"    | `<object type=text/html data~^></object>`
  only_entry     | "a.html"   | `<img srcset~^>`
  first_entry    | "a.html"   | `<img srcset~"@ 1x, b.png 2x">`
  middle_entry   | "a.html"   | `<img srcset~'a.png 9w,@ 20w,b.png 30w'>`
  last_entry     | "a.jsx"    | `<img srcSet~{"a.png, @"} />`
  refresh        | "a.html"   | `<meta http-equiv=refresh content~"0; url~@">`
  quoted_refresh | "a.html"   | `<META CONTENT~"2.5,URL~'@'" HTTP-EQUIV="Refresh">`
  braces         | "a.tsx"    | `<Image onLoad={() => a > b} src~{ ^ } />`
  property       | "a.js"     | `location.href~^`
  style          | "a.css"    | `p { background: url(^) }`
  module         | "a.mjs"    | `import a from ^`
  bare_module    | "a.ts"     | `import ^`
  lazy_module    | "a.svelte" | `import(^)`
  node_module    | "a.cjs"    | `require(^)`
  inline         | "a.md"     | `[site](@ "title")`
  angled         | "a.md"     | `[site](<@>)`
  definition     | "a.MD"     | "# Us\r\n   [our site]: @\r\n"
  angled_below   | "a.md"     | "[site]:\n  <@> 'title'"
}

table Sign | text: Str {
  tight    | "="
  spaced   | " = "
  before   | "\t="
  broken   | "\r\n  =\n  "
}

// A path to a file in `my web/dist`. Its space is encoded, which every form allows.
data Spelling { has_root: Bool, has_backslashes: Bool, has_query: Bool, has_single_quotes: Bool }

fn Form.written(self, sign: Sign, spelling: Spelling) -> Text {
  var path = "my%20web/dist/app.js"
  if spelling.has_root { path = "/{path}" }
  if spelling.has_backslashes { path = path.replace("/", "\\") }
  if spelling.has_query { path.add("?v=2#top") }
  quoted = if spelling.has_single_quotes { "'@'" } else { "\"@\"" }
  @text.replace("~", sign.text).replace("^", quoted).replace("@", path)
}

test "a link keeps just its own folder, in any form and however it's spelled" (
  form: Form,
  sign: Sign,
  spelling: Spelling,
  before: List<Form>,
  is_demo: Bool,
) with scenarios {
  with_tool(() => {
    put_site("ann/admin")
    put_site("ann/my web")
    others = before.map(other => other.written(sign, spelling).replace("dist", "gone") + "\n")
    put("ann/{form.page}", others.join("") + form.written(sign, spelling))
    if is_demo { put("ann/DEMO.txt", form.page) }
    expect planned() == [
      removed("admin/dist"),
      if is_demo { demo("my web/dist") } else { linked("my web/dist", "ann/{form.page}") },
    ]
  })
}

test "a file keeps the same folders however it's saved" (
  saved: Saved,
  form: Form,
  spelling: Spelling,
) with scenarios {
  with_tool(() => {
    put_site("ann/admin")
    put_site("ann/my web")
    put("ann/{form.page}", saved.bytes(form.written(:tight, spelling)))
    expect planned() == [removed("admin/dist"), linked("my web/dist", "ann/{form.page}")]

    put_site("bob/été")
    put_site("cy/web")
    put("ann/DEMO.txt", saved.bytes("run\r\n../cy/web\r\n"))
    put("ann/run", saved.bytes("../bob/été/dist/app.js"))
    expect planned()[2..] == [demo("été/dist"), demo("web/dist")]
  })
}

test "a carriage return alone ends a line of a demo list or of Markdown" with scenarios {
  with_tool(() => {
    for site in ["admin", "api", "web"] { put_site("ann/{site}") }
    put("ann/README.md", "Ours\r\r[site]: web/dist/index.html\r")
    expect planned()
      == [removed("admin/dist"), removed("api/dist"), linked("web/dist", "ann/README.md")]
    put("ann/DEMO.txt", "# ours\rweb/dist\r")
    expect planned() == [removed("admin/dist"), removed("api/dist"), demo("web/dist")]
    put("ann/DEMO.txt", "api/dist\r# admin/dist\r\nweb/dist\r")
    expect planned() == [removed("admin/dist"), demo("api/dist"), demo("web/dist")]
  })
}

table LineEnd | text: Str {
  unix        | "\n"
  windows     | "\r\n"
  old_mac     | "\r"
}

// Each form that depends on where a line ends. In `text`, ~ stands for a line's end.
table Lines  | file: Str  | text: Str {
  list       | "DEMO.txt" | "# ours~web/dist~# admin/dist~http://a.example~"
  definition | "a.md"     | "Ours~[a]: gone~ [site]: web/dist~[b]: gone"
  next_line  | "a.md"     | "Ours~[site]:~web/dist~admin/dist"
  comment    | "a.js"     | "import a from // built~ // by us~ './web/dist/app.js'~"
}

test "a file keeps the same folders however its lines end" (ends: [LineEnd; 4], saved: Saved)
    with scenarios {
  set_time_limit(120s)
  with_tool(() => {
    put_site("ann/admin")
    put_site("ann/web")
    for lines in Lines.all {
      var text = ""
      for at, line in lines.text.split('~').list() {
        text.add(if at == 0 { Text(line) } else { ends[at - 1].text + line })
      }

      put("ann/{lines.file}", saved.bytes(text))
      kept = if lines is :list { demo("web/dist") } else { linked("web/dist", "ann/{lines.file}") }
      expect planned() == [removed("admin/dist"), kept]
      lose("ann/{lines.file}")
    }
  })
}
