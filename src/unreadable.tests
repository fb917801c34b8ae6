// Who is put on hold, and what still stays, when something can't be read.
import server/scenarios { main_host, run_command }
import ./heaps { link, planned, put, put_project, put_site, strip_command }
import ./main { with_tool }
import ./rows { demo, linked, remove_dist, remove_packages }

test "a folder that can't be read puts only its own team on hold" with scenarios {
  with_tool(() => {
    put_project("ann")
    put_project("bob")
    put("ann/secret/notes.txt")
    main_host().edit_disk(disk => disk.denied = ["heap/ann/secret"])
    expect planned() == [
      "on hold: can't read ann/secret: access is denied",
      "keep | dist | the team is on hold",
      "keep | node_modules | the team is on hold",
      remove_dist,
      remove_packages,
    ]
  })
}

test "a link into a folder that can't be read doesn't hide the next one" with scenarios {
  with_tool(() => {
    put_project("bob")
    put("ann/secret/a.png")
    put("ann/index.html", `<img src="secret/a.png"><script src="../bob/dist/app.js">`)
    heaps.set_mode("ann/secret", 0)
    expect planned() == [
      "on hold: can't read ann/secret: access is denied",
      linked("dist", "ann/index.html"),
      remove_packages,
    ]
  })
}

test "a path that can't be followed hides no other, wherever it comes" with scenarios {
  with_tool(() => {
    put_project("bob")
    put("ann/secret/a.png")
    heaps.set_mode("ann/secret", 0)
    paths = each(
      ["secret/a.png", "../bob/dist/app.js", "../bob/node_modules/pad"],
      ["../bob/dist/app.js", "secret/a.png", "../bob/node_modules/pad"],
      ["../bob/dist/app.js", "../bob/node_modules/pad", "secret/a.png"],
    )
    (file, opener, is_demo) = each(
      ("index.html", "<a href=", false),
      ("index.html", "<a href=", true),
      ("run.sh", "open ", true),
      ("DEMO.txt", "", true),
    )
    if is_demo { put("ann/DEMO.txt", file) }
    put("ann/{file}", paths.map(path => "{opener}{path}\n").join(""))
    expect planned()
      == if is_demo {
        [
          "on hold: can't read ann/secret: access is denied",
          "on hold: can't read ann/secret: access is denied",
          "{demo("dist")}; the team is on hold",
          "{demo("node_modules")}; the team is on hold",
        ]
      } else {
        [
          "on hold: can't read ann/secret: access is denied",
          linked("dist", "ann/{file}"),
          linked("node_modules", "ann/{file}"),
        ]
      }
  })
}

test "a path keeps what it went through, even if it can't be followed to its end" with scenarios {
  with_tool(() => {
    put_project("bob")
    put("cy/secret/a.png")
    link("bob/dist/a.png", "../../cy/secret/a.png")
    heaps.set_mode("cy/secret", 0)
    source = each("ann/to", "ann/index.html", "ann/DEMO.txt", "ann/run.sh")
    match source {
      "ann/to" => link(source, "../bob/dist/a.png")
      "ann/index.html" => put(source, `<img src="../bob/dist/a.png">`)
      else => put(source, "../bob/dist/a.png")
    }

    if source == "ann/run.sh" { put("ann/DEMO.txt", "run.sh") }

    // Bob's dist is then searched, and its own link puts him on hold.
    kept = if source is "ann/to" | "ann/index.html" { linked("dist", source) } else { demo("dist") }
    expect planned().filter(row => not row.starts_with("on hold: "))
      == ["{kept}; the team is on hold", "keep | node_modules | the team is on hold"]
  })
}

test "a demo list that can't be read doesn't cost it another team's folder" with scenarios {
  with_tool(() => {
    put_site("bob/web")
    put("ann/DEMO.txt", "../bob/web/dist")
    heaps.set_mode("ann/DEMO.txt", 0)
    expect run_command(strip_command).exit_code == 0
    expect heaps.files().has("bob/web/dist/app.js")
  })
}

test "a part of a demo that can't be read puts its own team on hold too" with scenarios {
  with_tool(() => {
    put_project("bob")
    put("bob/run.sh", "serve dist")
    put("ann/DEMO.txt", "../bob/run.sh")
    heaps.set_mode("bob/run.sh", 0)
    expect planned() == [
      "on hold: can't read bob/run.sh: access is denied",
      "on hold: can't read bob/run.sh: access is denied",
      "keep | dist | the team is on hold",
      "keep | node_modules | the team is on hold",
    ]
  })
}

test "a named folder that can't be read doesn't hide the others" with scenarios {
  with_tool(() => {
    put_site("bob/web")
    for folder in ["a", "b", "c"] { put("ann/{folder}/notes.txt") }
    put("ann/DEMO.txt", "run.sh")
    put("ann/run.sh", "a b c next.sh")
    (unreadable, other) = each(("a", "c"), ("c", "a"))
    put("ann/{other}/next.sh", "../bob/web/dist")
    heaps.set_mode("ann/{unreadable}", 0)
    hold = "on hold: can't read ann/{unreadable}: access is denied"
    expect planned() == [hold, hold, "{demo("web/dist")}; the team is on hold"]
  })
}

// Ann's demo reaches Bob's site by way of each of these, and Cy has the last two.
const demo_route: List<Text> = [
  "ann/DEMO.txt", "ann/show", "ann/show/run.sh", "ann/tools", "ann/tools/serve.js", "cy/links",
  "cy/last.txt",
]

test "a demo loses nothing, whichever step on its way can't be read" with scenarios {
  with_tool(() => {
    put_site("bob/web")
    put("ann/DEMO.txt", "show")
    put("ann/show/run.sh", "cd tools; node serve.js")
    put("ann/tools/serve.js", `require("../../cy/links/next")`)
    link("cy/links/next", "../last.txt")
    put("cy/last.txt", "../bob/web/dist")
    expect planned() == [demo("web/dist")]

    heaps.set_mode(each(demo_route), 0)
    expect planned().filter(row => not row.starts_with("on hold: "))
      == ["keep | web/dist | the team is on hold"]
  })
}
