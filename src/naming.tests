// A whole path, or a name that's typed another way, means the same whatever names it.
import server/scenarios
import ./heaps { link, planned, put, put_site }
import ./main { with_tool }
import ./rows { demo, linked, not_there, removed }

// Each thing that can name a path. In `text`, @ stands for it.
table Namer      | file: Str  | text: Str                          | is_demo: Bool {
  symbolic_link  | "to"       | "@/dist"                           | false
  page           | "a.html"   | `<img src="@/dist/big.png">`       | false
  file_address   | "a.md"     | "[site](file://@/dist/index.html)" | false
  list           | "DEMO.txt" | "@/dist"                           | true
  demo_page      | "run"      | `<a href="file://@/%64ist">`       | true
  script         | "run"      | "serve @/dist"                     | true
  starting_place | "run"      | "cd @ && serve dist"               | true
  file_argument  | "run"      | "open file://@/dist"               | true
}

// Ann names a path to her site, and the site's dist has to stay while her other one goes.
fn Namer.keeps(self, site: Str, path: Str) {
  put_site("ann/admin")
  put_site("ann/{site}")
  if @is_demo { put("ann/DEMO.txt", "run") }
  text = @text.replace("@", path)
  if self is :symbolic_link { link("ann/{@file}", text) } else { put("ann/{@file}", text) }
  kept = if @is_demo { demo("{site}/dist") } else { linked("{site}/dist", "ann/{@file}") }
  expect planned().sorted() == [kept, removed("admin/dist")]
}

test "a demo's script that names a folder by its whole path keeps it" with scenarios {
  with_tool(() => {
    put_site("ann/web")
    put("ann/DEMO.txt", "run.sh")
    put("ann/run.sh", "npx serve /here/heap/ann/web/dist")
    expect planned() == [demo("web/dist")]
  })
}

test "a whole path into the heap keeps the same folder, whatever names it" with scenarios {
  with_tool(() => each(Namer.all).keeps("web", "/here/heap/ann/web"))
}

// These end outside the heap, so only a tail of each is there.
const outside_paths: List<Text> = ["/another/name/ann/web", "/Users/ann/hack/web"]

test "a whole path outside the heap keeps its tail, in any link or script" with scenarios {
  with_tool(() => {
    namer = each(Namer.all.filter(namer => namer is not :list))
    namer.keeps("web", each(outside_paths))
  })
}

test "a whole path outside the heap keeps its tail in a demo list, but holds the team"
    with scenarios {
  with_tool(() => {
    for site in ["ann/admin", "ann/web"] { put_site(site) }
    line = "{each(outside_paths)}/dist"
    put("ann/DEMO.txt", line)
    expect planned() == [
      not_there("ann/DEMO.txt", line),
      "keep | admin/dist | the team is on hold",
      "{demo("web/dist")}; the team is on hold",
    ]
  })
}

// A Mac takes all of these for one name. Its archives often have an accent as its own character.
const one_name: List<Text> = ["caf\u{e9}", "CAF\u{c9}", "cafe\u{301}", "CafE\u{301}"]

test "a link from a Mac keeps a folder that has an accent in its name" with scenarios {
  with_tool(() => {
    site = each(one_name[1], one_name[2])
    put_site("ann/{site}")
    put("ann/a.html", "<img src='{one_name[0]}/dist/big.png'>")
    expect planned() == [linked("{site}/dist", "ann/a.html")]
  })
}

test "each spelling of a name leads to each other, whatever names it" with scenarios {
  set_time_limit(120s)
  with_tool(() => {
    namer = each(Namer.symbolic_link, Namer.page, Namer.list, Namer.script, Namer.starting_place)
    namer.keeps(each(one_name), each(one_name))
  })
}
