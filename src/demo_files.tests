// Which folders a demo's files keep by the paths that they name.
import server/scenarios
import ./heaps { link, planned, put, put_project, put_site, Saved }
import ./main { with_tool }
import ./rows { demo, remove_dist, remove_packages, removed }

test "a demo's pages and scripts are followed from file to file" with scenarios {
  with_tool(() => {
    put_project("ann")
    put_project("ann/web")
    put("ann/DEMO.txt", "bin/run.sh")
    put("ann/bin/run.sh", "cd ..; node $ROOT/web/server.js")
    put("ann/web/server.js", `require("./routes")`)
    put("ann/web/routes/index.js", `app.use(express.static("dist"))`)
    expect planned()
      == [demo("dist"), remove_packages, demo("web/dist"), "remove | web/node_modules | npm"]
  })
}

test "a demo's link leads to each file that a browser or a bundler may take it for" with scenarios {
  with_tool(() => {
    put_site("ann/web")
    put("ann/DEMO.txt", "main.js")
    put("ann/main.js", `import "./lib"`)
    extension = each("html", "htm", "js", "mjs", "cjs", "jsx", "ts", "tsx", "json")
    ending = "{each("", "/index")}.{extension}"
    put("ann/lib.html")
    put("ann/lib{ending}", "web/dist")
    expect planned() == [demo("web/dist")]
  })
}

test "a demo that imports a folder keeps what its index.tsx needs" with scenarios {
  with_tool(() => {
    put_site("ann/web")
    put("ann/DEMO.txt", "main.tsx")
    put("ann/main.tsx", `import App from "./app"`)
    put("ann/app/index.tsx", `fetch("/web/dist/big.png")`)
    expect planned() == [demo("web/dist")]
  })
}

test "a package that a demo imports by its name alone keeps nothing" with scenarios {
  with_tool(() => {
    put_project("ann/web")
    put("ann/DEMO.txt", "server.js")
    put("ann/server.js", `import pad from "pad"; process.chdir("web")`)
    expect planned() == [removed("web/dist"), removed("web/node_modules")]
  })
}

test "a path that goes on through a file doesn't make it part of a demo" with scenarios {
  with_tool(() => {
    put_site("ann/web")
    put("ann/DEMO.txt", "run.sh")
    put("ann/run.sh", `"..\bob\web", "serve.js/apps"`)
    put("ann/web/serve.js", `"web/dist"`)
    expect planned() == [removed("web/dist")]
  })
}

test "a demo's script keeps a folder whose program is a link out of the heap" with scenarios {
  with_tool(() => {
    put_project("ann")
    put("ann/DEMO.txt", "run.sh")
    put("ann/run.sh", "node_modules/.bin/node src/app.js")
    link("ann/node_modules/.bin/node", "/usr/bin/node22")
    expect planned() == [remove_dist, demo("node_modules")]
  })
}

test "a demo's file is searched unless it's a source map or is binary" with scenarios {
  with_tool(() => {
    put_site("ann/web")
    (file, start, is_searched) = each(
      ("app.js.map", "", false),
      ("map.js", "", true),
      ("app.bin", "\0", false),
      ("app.js", "{" ".repeat(1024)}\0", true),
    )
    put("ann/DEMO.txt", file)
    put("ann/{file}", "{start} web/dist")
    expect planned() == [if is_searched { demo("web/dist") } else { removed("web/dist") }]
  })
}

test "a demo's script from Windows keeps the folder that it starts" with scenarios {
  with_tool(() => {
    put_site("ann/web")
    put("ann/DEMO.txt", "run.ps1")
    put("ann/run.ps1", each(Saved.little_endian, Saved.marked).bytes(`web/dist/index.html`))
    expect planned() == [demo("web/dist")]
  })
}

test "a dataset's first line and its last keep a folder between them" with scenarios {
  with_tool(() => {
    put_site("ann/admin")
    put_site("ann/web")
    put("ann/DEMO.txt", "app.py")
    put("ann/app.py", `read_csv("data.csv")`)
    put("ann/data.csv", "dist,score\n17,0.134364\n18,0.847434\nweb,0.763775\n")
    expect planned() == [removed("admin/dist"), demo("web/dist")]
  })
}

test "a demo keeps the folder that it starts" with scenarios {
  with_tool(() => {
    put_site("ann/admin")
    put_site("ann/web")
    put("ann/web/serve.js", `app.use(express.static("dist"))`)
    (file, text) = each(
      ("run.bat", `start web\dist\index.html`),
      ("run.sh", "cd web && npx serve dist"),
      ("server.js", `app.use(express.static(path.join(__dirname, "web", "dist")))`),
      ("index.html", `<base href="web/"><script src="dist/app.js"></script>`),
      ("run.sh", "cd web && node serve.js"),
      ("run.py", `serve(HERE + "\\web\\dist")`),
    )
    put("ann/DEMO.txt", file)
    put("ann/{file}", text)
    expect planned() == [removed("admin/dist"), demo("web/dist")]
  })
}

test "a demo's folders lead on from each other, in any order" with scenarios {
  with_tool(() => {
    put_site("ann/apps/admin")
    put_site("ann/apps/web")
    put("ann/DEMO.txt", "server.js")
    names = each(`"apps", "web", "dist"`, `"dist", "web", "apps"`)
    put("ann/server.js", "app.use(express.static(path.join(__dirname, {names})))")
    expect planned() == [removed("apps/admin/dist"), demo("apps/web/dist")]
  })
}

test "a named folder isn't taken whole, or used for another file's words" with scenarios {
  with_tool(() => {
    put_site("ann/admin")
    put_site("ann/web")
    put("ann/DEMO.txt", "a.txt\nb.txt\nindex.html")
    put("ann/a.txt", "Made for the web")
    put("ann/b.txt", "We left out dist")
    put("ann/index.html", `<img src="admin/dist/index.html">`)
    expect planned() == [demo("admin/dist"), removed("web/dist")]
  })
}

test "an encoded link in a demo counts in any file, and may name a starting place" with scenarios {
  with_tool(() => {
    put_site("ann/my web")
    put("ann/DEMO.txt", "notes.txt")
    put("ann/notes.txt", each("[site]: my%20web/dist", `<base href="my%20web/"><img src="dist/a">`))
    expect planned() == [demo("my web/dist")]
  })
}

test "a backslash is a slash in a name with a space, and on the way to another team"
    with scenarios {
  with_tool(() => {
    put_site("ann/my site")
    put_site("bob/web")
    put("ann/DEMO.txt", "run.bat")
    put("ann/run.bat", `start "my site\dist\index.html" & start ..\bob\web\dist\index.html`)
    expect planned() == [demo("my site/dist"), demo("web/dist")]
  })
}

test "another team's folder is no starting place for a demo's words" with scenarios {
  with_tool(() => {
    put_site("bob/web")
    put("ann/DEMO.txt", "run.sh")
    put("ann/run.sh", each("cd ../bob/web && serve dist", "cd .. && serve bob/web/dist"))
    expect planned() == [removed("web/dist")]
  })
}

test "a demo's script goes by the team that it's in, or by any at the top of the heap"
    with scenarios {
  with_tool(() => {
    put_site("bob/web")
    put("ann/DEMO.txt", "../bob/run.sh\n../run.sh")
    put("bob/run.sh")
    put("run.sh")
    (script, text) =
      each(("bob/run.sh", "cd web; serve dist"), ("run.sh", "cd bob/web; serve dist"))
    put(script, text)
    expect planned() == [demo("web/dist")]
  })
}

// A small heap for drawn demos. Ann lists her two scripts, and web/serve.js has to be reached.
const sites: List<Text> = ["ann/apps", "ann/apps/my site", "ann/apps/web", "ann/web", "bob/web"]

const listed_scripts: List<Text> = ["ann/run.sh", "ann/apps/run.bat"]
const inner_script = "ann/web/serve.js"

table Name | text: Str {
  apps     | "apps"
  web      | "web"
  my_site  | "my site"
  dist     | "dist"
  script   | "serve.js"
  up       | ".."
  to_bob   | "../bob"
}

data Word { first: Name, second: Name?, has_backslashes: Bool }

// Only its first name may go up, so that it stays in the heap.
fn Word.names(self) -> List<Text> {
  var names = @first.text.split('/').map(name => Text(name))
  if @second is some(name) and name is not :up | :to_bob { names.push(name.text) }
  names
}

fn Word.written(self) -> Text {
  "\"{@names().join(if @has_backslashes { "\\" } else { "/" })}\""
}

// A backslash may stand for a slash, or may just end a word, as a space does.
fn Word.readings(self) -> List<List<Text>> {
  var readings: List<List<Text>> = [@names()]
  if @has_backslashes {
    for name in @names() {
      if not name.has(' ') { readings.push([name]) }
    }
  }

  readings
}

// README.md's rules on where a demo's paths start, as a slow model. It returns each place that a
// script's paths go through, which is one of the heap's or else leads nowhere.
fn places_reached(script: Str, words: [Word]) -> Set<Text> {
  var folders = Set.of(["ann", "bob"].map(team => Text(team))), reached = Set<Text>()
  for site in sites { folders.extend([site, "{site}/dist"]) }

  var starts = folders.filter(folder => script.starts_with("{folder}/"))
  for _ in 0..folders.size {
    for start in starts.keys() {
      for names in words.flat_map(word => word.readings()) {
        var at = start.split('/').map(name => Text(name))
        for name in names {
          if name == ".." { _ = at.pop() } else { at.push(name) }
          if at.join("/") != inner_script { reached.add(at.join("/")) }
        }

        // A file is only reached by a path that ends there.
        reached.add(at.join("/"))

        if at.first() == "ann" and folders.has(at.join("/")) { starts.add(at.join("/")) }
      }
    }
  }

  reached
}

test "a demo keeps just the folders that its words lead to" (
  first: List<Word>,
  second: List<Word>,
  inner: List<Word>,
) with scenarios {
  with_tool(() => {
    for site in sites { put_site(site) }
    put("ann/DEMO.txt", "run.sh\napps/run.bat")
    var reached = Set<Text>()
    for (script, words) in [
      (listed_scripts[0], first),
      (listed_scripts[1], second),
      (inner_script, inner),
    ] {
      put(script, words.map(word => word.written()).join(", "))
      if listed_scripts.has(script) or reached.has(script) {
        reached.add_all(places_reached(script, words))
      }
    }

    expect planned() == sites.map(site => {
      folder = "{site.cut('/').1 else ""}/dist"
      if reached.has("{site}/dist") { demo(folder) } else { removed(folder) }
    })
  })
}
