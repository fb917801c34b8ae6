// Whole runs on small heaps, each with its exact report.
import server/scenarios { CommandResult, run_command }
import ./heaps { bare_recipes, put }
import ./main { with_recipes }

// The simulated disk has smaller blocks than a real one, so this fills a file up to a real block.
fn put_block(path: Str, text: Str = `{}`) { put(path, text.pad_end(4096, '\n')) }

const page = "<p>hi</p>"

fn put_built(project: Str, index: Str = page) {
  put_block("{project}/package.json")
  put_block("{project}/dist/index.html", index)
}

test "a folder needs a marker, a stamp and all its needs, and nothing inside it is a project"
    with scenarios {
  with_recipes(bare_recipes, () => {
    put_block("ann/docs/dist/index.html", page)
    put_block("ann/web/package.json")
    put_block("ann/web/dist/app.js", "go()")
    for project in ["ann/web/dist/kit", "bob", "bob/apps/web"] { put_built(project) }
    put("bob/apps/web/package.json", "")
    expect run_command("strip heap -r recipes.json --trust-times") == CommandResult {
      stdout: """
        ann: freed 0 B in 0 folders, with doubts about 32.8 kB in 2 folders
          kept  docs/dist   8.2 kB  no recipe's marker file is beside it
          kept  web/dist   24.6 kB  nothing in it shows that a tool made it

        bob: freed 8.2 kB in 1 folder, with doubts about 8.2 kB in 1 folder
          kept     apps/web/dist  8.2 kB  can't be rebuilt without package.json
          removed  dist           8.2 kB  site

        Total for 2 teams: freed 8.2 kB in 1 folder, with doubts about 41.0 kB in 3 folders

        """,
    }
  })
}

const npm_and_yarn = `
  {"recipes": [
    {"name": "npm", "markers": ["package.json"], "generates": [
      {"folder": "node_modules", "needs": ["package-lock.json"], "stamps": [".package-lock.json"]}]},
    {"name": "yarn", "markers": ["package.json"], "generates": [
      {"folder": "node_modules", "needs": ["yarn.lock"], "stamps": [".yarn-integrity"]}]}
  ]}
  `

test "a folder answers to each recipe whose stamp it has, and to no other" with scenarios {
  with_recipes(npm_and_yarn, () => {
    for team in ["ann", "bob", "cy"] {
      for name in ["package.json", "package-lock.json", "node_modules/.package-lock.json"] {
        put_block("{team}/{name}")
      }
    }

    put_block("ann/yarn.lock", "# v1")
    for team in ["ann", "bob"] { put_block("{team}/node_modules/.yarn-integrity") }
    expect run_command("plan heap -r recipes.json --trust-times") == CommandResult {
      stdout: """
        ann: would free 12.3 kB in 1 folder
          remove  node_modules  12.3 kB  npm, yarn

        bob: would free 0 B in 0 folders, with doubts about 12.3 kB in 1 folder
          keep  node_modules  12.3 kB  can't be rebuilt without yarn.lock

        cy: would free 8.2 kB in 1 folder
          remove  node_modules  8.2 kB  npm

        Total for 3 teams: would free 20.5 kB in 2 folders, with doubts about 12.3 kB in 1 folder

        """,
    }
  })
}

test "a file that the tool doesn't write and a repository are each a doubt" with scenarios {
  with_recipes(bare_recipes.replace(`"stamps"`, `"contains": ["**/*.html"], "stamps"`), () => {
    for project in ["ann/a", "ann/b", "ann/c"] { put_built(project) }
    put_block("ann/a/dist/help/faq.html", page)
    put_block("ann/b/dist/scores.csv", "ann,7")
    put_block("ann/c/dist/.git/HEAD", "ref: refs/heads/gh-pages")
    expect run_command("plan heap -r recipes.json --trust-times") == CommandResult {
      stdout: """
        ann: would free 16.4 kB in 1 folder, with doubts about 28.7 kB in 2 folders
          remove  a/dist  16.4 kB  site
          keep    b/dist  12.3 kB  scores.csv isn't something that its tool writes
          keep    c/dist  16.4 kB  .git/HEAD isn't something that its tool writes; .git may hold history that exists nowhere else

        Total for 1 team: would free 16.4 kB in 1 folder, with doubts about 28.7 kB in 2 folders

        """,
    }
  })
}

test "a leftover goes with its ticket, and stays without one" with scenarios {
  with_recipes(bare_recipes, () => {
    put(".declutter-1", "")
    for project in ["ann/web", "bob"] { put_block("{project}/package.json") }
    put_block("ann/web/.declutter-1/index.html", page)
    put_block("bob/.declutter-2/index.html", page)
    expect run_command("strip heap -r recipes.json") == CommandResult {
      stdout: """
        ann: freed 8.2 kB in 1 folder
          removed  web/.declutter-1  8.2 kB  left by an interrupted run

        bob: freed 0 B in 0 folders, with doubts about 8.2 kB in 1 folder
          kept  .declutter-2  8.2 kB  it's named like what an interrupted run leaves, but has no ticket

        Total for 2 teams: freed 8.2 kB in 1 folder, with doubts about 8.2 kB in 1 folder

        """,
    }
  })
}

test "a generated page's links only count if its folder stays" with scenarios {
  with_recipes(bare_recipes, () => {
    put_block("index.html", `<a href="ann/dist/index.html">Winner</a>`)
    put_built("ann", `<a href="../../bob/dist/index.html">Partner</a>`)
    put_built("bob")
    put_built("cy", `<a href="../../di/dist/index.html">Partner</a>`)
    put_built("di")
    expect run_command("plan heap -r recipes.json --trust-times") == CommandResult {
      stdout: """
        ann: would free 0 B in 0 folders, with doubts about 8.2 kB in 1 folder
          keep  dist  8.2 kB  index.html links into it

        bob: would free 0 B in 0 folders, with doubts about 8.2 kB in 1 folder
          keep  dist  8.2 kB  ann/dist/index.html links into it

        cy: would free 8.2 kB in 1 folder
          remove  dist  8.2 kB  site

        di: would free 8.2 kB in 1 folder
          remove  dist  8.2 kB  site

        Total for 4 teams: would free 16.4 kB in 2 folders, with doubts about 16.4 kB in 2 folders

        """,
    }
  })
}

test "a demo list may be at the top, in any case, or inside a generated folder" with scenarios {
  with_recipes(bare_recipes, () => {
    for project in ["ann/api", "ann/web", "bob/api", "bob/web"] { put_built(project) }
    put_block("demo.txt", "ANN/Web/dist")
    put_block("bob/web/dist/DEMO.txt", "index.html\nOpen it in a browser.")
    expect run_command("plan heap -r recipes.json --trust-times") == CommandResult {
      stdout: """
        ann: would free 8.2 kB in 1 folder, with doubts about 8.2 kB in 1 folder
          remove  api/dist  8.2 kB  site
          keep    web/dist  8.2 kB  the demo in demo.txt needs it

        bob: would free 8.2 kB in 1 folder, with doubts about 12.3 kB in 1 folder
          remove  api/dist   8.2 kB  site
          keep    web/dist  12.3 kB  the demo in bob/web/dist/DEMO.txt needs it

        Total for 2 teams: would free 16.4 kB in 2 folders, with doubts about 20.5 kB in 2 folders

        """,
    }
  })
}

test "a demo's imports may leave out their endings, and its source map isn't searched"
    with scenarios {
  with_recipes(bare_recipes, () => {
    for project in ["ann/a", "ann/b", "ann/c"] { put_built(project) }
    put_block("ann/DEMO.txt", "main.js\nmain.js.map")
    put_block("ann/main.js", "import \"./lib\"\nimport \"./ui\"")
    put_block("ann/lib.js", `serve("a/dist")`)
    put_block("ann/ui/index.tsx", `fetch("/b/dist/index.html")`)
    put_block("ann/main.js.map", `{"sources": ["c/dist/index.html"]}`)
    expect run_command("plan heap -r recipes.json --trust-times") == CommandResult {
      stdout: """
        ann: would free 8.2 kB in 1 folder, with doubts about 16.4 kB in 2 folders
          keep    a/dist  8.2 kB  the demo in ann/DEMO.txt needs it
          keep    b/dist  8.2 kB  the demo in ann/DEMO.txt needs it
          remove  c/dist  8.2 kB  site

        Total for 1 team: would free 8.2 kB in 1 folder, with doubts about 16.4 kB in 2 folders

        """,
    }
  })
}

test "a recipe that needs nothing stops the run" with scenarios {
  with_recipes(bare_recipes.replace(`"needs": ["package.json"]`, `"needs": []`), () => {
    put_built("ann")
    result = run_command("strip heap -r recipes.json --trust-times")
    expect result.exit_code == 2 and result.stdout == "" and result.stderr.contains("needs")
  })
}
