// These tests run the real main on a simulated machine, with recipes that have `records`. Their
// files are dated alike, as after a copy.
import codec
import sha256
import server/scenarios { run_command, write_file }
import ./heaps { judged, link, lose, planned, put, Saved }
import ./main { with_recipes }
import ./rows { lost_times }

const checked_recipes = `
  {"recipes": [
    {"name": "npm", "markers": ["package.json"], "generates": [
      {"folder": "node_modules", "needs": ["package.json", "{package-lock,npm-shrinkwrap}.json"],
       "stamps": [".package-lock.json"], "records": "npm"}]},
    {"name": "pip", "markers": ["requirements.txt"], "generates": [
      {"folder": ".venv", "needs": ["requirements.txt"], "stamps": ["pyvenv.cfg"],
       "scratch": ["**/__pycache__/*"], "records": "pip"}]},
    {"name": "site", "markers": ["package.json"], "generates": [
      {"folder": "dist", "needs": ["package.json"], "stamps": ["index.html"]}]}
  ]}
  `

// Each package is a path from node_modules, and the fields of its entry.
fn lock_of(packages: [(Str, Str)]) -> Text {
  entries = packages.map(((path, fields)) => "\"node_modules/{path}\": \{{fields}\}")
  "\{\"lockfileVersion\": 3, \"packages\": \{{entries.join(", ")}\}\}"
}

const first_version = `"version": "1.0.0"`

// Writes a project, with packages that are installed and listed in both locks.
fn put_npm(project: Str, packages: [(Str, Str)] = [("pad", first_version)]) {
  put("{project}/package.json", `{}`)
  put("{project}/package-lock.json", lock_of(packages))
  put("{project}/node_modules/.package-lock.json", lock_of(packages))
  for (path, _) in packages { put("{project}/node_modules/{path}/index.js") }
}

const npm_goes = "remove | node_modules | npm"

fn npm_stays(reason: Str) -> Text { "keep | node_modules | {reason}" }

test "records of any other kind are refused" with scenarios {
  with_recipes(checked_recipes, () => {
    put_npm("ann")
    value = each(`"yarn"`, `"NPM"`, `""`, `"unchecked"`, "null", "true", `["npm"]`, `{"npm": null}`)
    write_file("recipes.json", checked_recipes.replace(`"records": "npm"`, `"records": ` + value))
    result = run_command("strip heap -r recipes.json")
    expect result.exit_code == 2 and result.stdout == ""
    expect result.stderr.contains(`"recipes[0].generates[0].records"`)
  })
}

test "npm's three files have to be objects, and its locks need their packages" with scenarios {
  with_recipes(checked_recipes, () => {
    put_npm("ann")
    (folder, name) =
      each(("", "package.json"), ("", "package-lock.json"), ("node_modules/", ".package-lock.json"))
    conflict = "{lock_of([("pad", first_version)])}\n<<<<<<< HEAD\n"
    text = each(Text("[]"), Text("x"), conflict, Text(`{}`), Text(`{"packages": []}`))
    put("ann/{folder}{name}", text)
    is_fine = name == "package.json" and text is `{}` | `{"packages": []}`
    expect judged() == [if is_fine { npm_goes } else { npm_stays("can't make sense of {name}") }]
  })
}

test "of several files that make no sense, the first in byte order is named" with scenarios {
  with_recipes(checked_recipes, () => {
    put_npm("ann")
    put("ann/package.json", "[]")
    put("ann/package-lock.json", "[]")
    expect judged() == [npm_stays("can't make sense of package-lock.json")]
    put("ann/node_modules/.package-lock.json", `{}`)
    expect judged() == [npm_stays("can't make sense of .package-lock.json")]
  })
}

test "JSON that npm reads makes sense, with a mark, a repeated key or at any depth" with scenarios {
  with_recipes(checked_recipes, () => {
    put_npm("ann")
    nested = "[".repeat(500) + "]".repeat(500)
    put("ann/package.json", "\u{feff}\{\"a\": 1, \"a\": {nested}\}")
    expect judged() == [npm_goes]
  })
}

test "a shrinkwrap is the lock, even if it's empty or a link" with scenarios {
  with_recipes(checked_recipes, () => {
    put_npm("ann")
    put("ann/npm-shrinkwrap.json", lock_of([("pad", first_version)]))
    put("ann/package-lock.json", "<<<<<<< HEAD\n")
    expect judged() == [npm_goes]

    put_npm("ann")
    put("ann/npm-shrinkwrap.json", "")
    expect judged() == [npm_stays("can't make sense of npm-shrinkwrap.json")]
    lose("ann/npm-shrinkwrap.json")
    link("ann/npm-shrinkwrap.json", "package-lock.json")
    expect judged() == [npm_stays("can't make sense of npm-shrinkwrap.json")]
  })
}

test "records are only checked for a folder that its recipes would let go" with scenarios {
  with_recipes(checked_recipes, () => {
    put_npm("ann")
    lose("ann/package-lock.json")
    heaps.set_mode("ann/node_modules/.package-lock.json", 0)
    expect judged() == [npm_stays(`can't be rebuilt without {package-lock,npm-shrinkwrap}.json`)]
  })
}

test "a recipe's records don't count for a folder that another tool made" with scenarios {
  with_recipes(checked_recipes, () => {
    yarn = `"folder": "node_modules", "needs": ["package.json"], "stamps": [".yarn-integrity"]`
    dist = `"folder": "dist", "needs": ["package.json"], "stamps": ["index.html"]`
    write_file("recipes.json", checked_recipes.replace(dist, yarn))
    for name in ["package.json", "package-lock.json", "node_modules/.yarn-integrity"] {
      put("ann/{name}")
    }

    expect judged() == ["remove | node_modules | site"]
    put("ann/node_modules/.package-lock.json")
    expect judged() == [npm_stays("can't make sense of .package-lock.json")]
  })
}

test "a folder that its records keep still holds its team for lost times" with scenarios {
  with_recipes(checked_recipes, () => {
    put_npm("ann")
    put("ann/package.json", "[]")
    put("ann/dist/index.html", at: heaps.build_time)
    expect planned() == [
      lost_times,
      "keep | dist | the team is on hold",
      npm_stays("can't make sense of package.json; the team is on hold"),
    ]
  })
}

test "a record that can't be read puts its team on hold, and no other" with scenarios {
  with_recipes(checked_recipes, () => {
    put_npm("ann")
    put_npm("bob")
    put("ann/dist/index.html")
    file = each("package.json", "package-lock.json", "node_modules/.package-lock.json")
    heaps.set_mode("ann/{file}", 0)
    expect judged() == [
      "on hold: can't read ann/{file}: access is denied",
      "keep | dist | the team is on hold",
      npm_stays("the team is on hold"),
      npm_goes,
    ]
  })
}

fn unlisted(package: Str, lock: Str = "package-lock.json") -> Text {
  npm_stays("{package} isn't as {lock} lists it")
}

test "a package that was moved in by hand keeps its folder, and what that links to" with scenarios {
  with_recipes(checked_recipes, () => {
    put_npm("ann")
    put("ann/node_modules/ours/index.js", `require("../../dist/index.html")`)
    put("ann/dist/index.html")
    expect judged()
      == ["keep | dist | ann/node_modules/ours/index.js links into it", unlisted("ours")]
    expect planned() == [
      lost_times,
      "keep | dist | the team is on hold; ann/node_modules/ours/index.js links into it",
      "{unlisted("ours")}; the team is on hold",
    ]
  })
}

test "the records' reason comes before a demo's" with scenarios {
  with_recipes(checked_recipes, () => {
    put_npm("ann")
    put("ann/node_modules/ours/index.js")
    put("ann/DEMO.txt", "node_modules/pad/index.js\n")
    expect judged() == ["{unlisted("ours")}; the demo in ann/DEMO.txt needs it"]
  })
}

test "both locks have to list a package, with one version or with none" with scenarios {
  with_recipes(checked_recipes, () => {
    put_npm("ann", [("@a/b", "")])
    lock = each("package-lock.json", "npm-shrinkwrap.json")
    versions = [first_version, `"version": "2.0.0"`, `"version": 1`, `"version": 2`, ""]
    (wanted, installed) = (each(versions), each(versions))
    put("ann/{lock}", lock_of([("@a/b", wanted)]))
    put("ann/node_modules/.package-lock.json", lock_of([("@a/b", installed)]))
    expect judged() == [if wanted == installed { npm_goes } else { unlisted("@a/b", lock) }]
  })
}

test "a package that one lock leaves out, or has no object for, keeps its folder" with scenarios {
  with_recipes(checked_recipes, () => {
    put_npm("ann", [("pad", "")])
    entries = each(
      "",
      `"pad": {}`,
      `"node_modules/pad": null`,
      `"node_modules/pad": {}, "node_modules/pad": 1`,
    )
    lock = each("package-lock.json", "node_modules/.package-lock.json")
    put("ann/{lock}", "\{\"packages\": \{{entries}\}\}")
    expect judged() == [unlisted("pad")]
  })
}

test "a package has to be a link just when the lock says so, and isn't followed" with scenarios {
  with_recipes(checked_recipes, () => {
    put_npm("ann", [])
    put("ann/lib/node_modules/ours/index.js")
    (is_link, fields) = (each(true, false), each(`"link": true`, `"link": false`, `"link": 1`, ""))
    if is_link { link("ann/node_modules/lib", "../lib") } else { put("ann/node_modules/lib/a.js") }
    put("ann/package-lock.json", lock_of([("lib", fields)]))
    put("ann/node_modules/.package-lock.json", lock_of([("lib", each(`"link": true`, ""))]))
    expect judged()[1]
      == if is_link == (fields == `"link": true`) { npm_goes } else { unlisted("lib") }
  })
}

test "a package is anything undotted in a node_modules of the tree, or in a scope" with scenarios {
  with_recipes(checked_recipes, () => {
    put_npm("ann", [("pad", ""), ("@a/b", ""), ("@a/b/node_modules/q", "")])
    (file, package) = each(
      ("notes.txt", "notes.txt"),
      ("@c", "@c"),
      ("@a/c", "@a/c"),
      ("@a/@c/d", "@a/@c"),
      ("node_modules/pad/a.js", "node_modules"),
      ("pad/node_modules/q/a.js", "pad/node_modules/q"),
      ("@a/b/node_modules/q/node_modules/@a/b/a.js", "@a/b/node_modules/q/node_modules/@a/b"),
      (".bin/b", ""),
      (".cache/node_modules/ours/a.js", ""),
      ("@c/.hidden/a.js", ""),
      ("pad/node_modules/.bin/q", ""),
      ("pad/node_modules", ""),
      ("pad/test/node_modules/fixture/a.js", ""),
    )
    put("ann/node_modules/{file}")
    expect judged() == [if package.is_empty() { npm_goes } else { unlisted(package) }]
  })
}

test "the first unlisted package in byte order is named, and not the first walked" with scenarios {
  with_recipes(checked_recipes, () => {
    put_npm("ann")
    for package in ["zed", "pad/node_modules/q"] { put("ann/node_modules/{package}/index.js") }
    expect judged() == [unlisted("pad/node_modules/q")]
    put("ann/node_modules/pad-left/index.js")
    expect judged() == [unlisted("pad-left")]
  })
}

fn from_tarball(way: Str) -> Text { "{first_version}, \"resolved\": \"file:{way}\"" }

test "a folder goes if its records account for all that's installed" with scenarios {
  with_recipes(checked_recipes, () => {
    pad = from_tarball("../vendor/pad.tgz")
    packages: List<(Str, Str)> = [
      ("pad", pad),
      ("@a/b", first_version),
      ("@a/b/node_modules/q", first_version),
    ]
    put_npm("ann/web", packages)
    optional = from_tarball("gone.tgz")
    put("ann/web/package-lock.json", lock_of(packages + [("fsevents"[..], optional[..])]))
    put("ann/web/node_modules/.bin/b")
    put("ann/web/node_modules/pad/test/node_modules/fixture/a.js")
    put("ann/vendor/pad.tgz")
    before = heaps.files()
    expect judged() == ["remove | web/node_modules | npm"] and heaps.files() == before
    expect run_command("strip heap -r recipes.json --trust-times").exit_code == 0
    expect heaps.files()
      == ["ann/vendor/pad.tgz", "ann/web/package-lock.json", "ann/web/package.json"]
  })
}

test "a tarball has to be the team's own file, with something in it and no link on its way"
    with scenarios {
  with_recipes(checked_recipes, () => {
    (way, is_there) = each(
      ("vendor/pad.tgz", true),
      ("./vendor//../pad.tgz", true),
      ("../ann/pad.tgz", true),
      ("gone.tgz", false),
      ("vendor/empty.tgz", false),
      ("vendor", false),
      ("Vendor/pad.tgz", false),
      ("dist/pad.tgz", false),
      ("../bob/pad.tgz", false),
      ("../pad.tgz", false),
      ("../../../ann/pad.tgz", false),
      ("/pad.tgz", false),
      ("linked.tgz", false),
      ("door/pad.tgz", false),
      ("door/../pad.tgz", false),
      ("pad.tgz/", false),
    )
    put_npm("ann", [("pad", from_tarball(way))])
    for folder in ["ann/", "ann/vendor/", "ann/dist/", "bob/", ""] { put("{folder}pad.tgz") }
    put("ann/vendor/empty.tgz", "")
    put("ann/dist/index.html")
    link("ann/linked.tgz", "pad.tgz")
    link("ann/door", "vendor")
    expect judged() == [
      "remove | dist | site",
      if is_there { npm_goes } else { npm_stays("can't be rebuilt without {way}") },
    ]
  })
}

test "a tarball inside the folder is named from there" with scenarios {
  with_recipes(checked_recipes, () => {
    put_npm("ann", [("pad", from_tarball("node_modules/.store/pad.tgz"))])
    put("ann/node_modules/.store/pad.tgz")
    expect judged() == [npm_stays("can't be rebuilt without .store/pad.tgz")]
  })
}

test "an unlisted package comes before the first lost tarball" with scenarios {
  with_recipes(checked_recipes, () => {
    put_npm("ann", [("a", from_tarball("z.tgz")), ("b", from_tarball("y.tgz"))])
    expect judged() == [npm_stays("can't be rebuilt without y.tgz")]
    put("ann/node_modules/zed/index.js")
    expect judged() == [unlisted("zed")]
  })
}

const site = "lib/python3.11/site-packages"

fn in_site(path: Str) -> Text { "ann/.venv/{site}/{path}" }

// A RECORD's row for a file with this text.
fn row(path: Str, text: Str) -> Text {
  "{path},sha256={codec.base64_url(sha256.sha256(text))},{text.size}\r\n"
}

// Installs a package that has one module, and any other rows in its RECORD.
fn install(name: Str, rows: Str = "", is_requested: Bool = true) {
  info = "{name}-1.0.dist-info"
  put(in_site("{name}.py"), "# {name}")
  if is_requested { put(in_site("{info}/REQUESTED"), "") }
  own_rows = row("{name}.py", "# {name}") + row("{info}/REQUESTED", "") + "{info}/RECORD,,\r\n"
  put(in_site("{info}/RECORD"), own_rows + rows)
}

// Writes Ann's project, whose venv has just six.
fn put_venv(rows: Str = "") {
  put("ann/requirements.txt", "six\n")
  put("ann/.venv/pyvenv.cfg")
  install("six", rows)
}

const pip_goes = "remove | .venv | pip"

fn pip_stays(reason: Str) -> Text { "keep | .venv | {reason}" }

fn bad_record(name: Str) -> Text {
  pip_stays("can't make sense of {site}/{name}-1.0.dist-info/RECORD")
}

fn stray(path: Str) -> Text {
  pip_stays("{site}/{path} isn't something that its tool writes")
}

test "each nonblank row of a RECORD needs three fields" with scenarios {
  with_recipes(checked_recipes, () => {
    (rows, makes_sense) = each(
      ("\r\n \t\n\n", true),
      ("\"a,\"\"b\"\"\n.py\",,", true),
      ("a.py,md5=x,many\n", true),
      ("a.py\n", false),
      ("six.py,\n", false),
      ("a,b.py,,\n", false),
      ("\"a.py,,\n", false),
    )
    put_venv(rows)
    expect judged() == [if makes_sense { pip_goes } else { bad_record("six") }]
  })
}

test "a package needs a RECORD that's a regular file, even if it's pip itself" with scenarios {
  with_recipes(checked_recipes, () => {
    put_venv()
    put(in_site("a.py"))
    put(in_site("zed-1.0.dist-info/METADATA"))
    expect judged() == [bad_record("zed")]
    link(in_site("pip-1.0.dist-info/RECORD"), "../six-1.0.dist-info/RECORD")
    expect judged() == [bad_record("pip")]
  })
}

test "each file or link under site-packages has to be in a RECORD" with scenarios {
  with_recipes(checked_recipes, () => {
    put_venv()
    (path, is_allowed) = each(
      ("tools/ours.py", false),
      (".ours", false),
      ("SIX.py", false),
      ("six-1.0.dist-info/NOTES", false),
      ("ours.dist-info/RECORD", false),
      ("six/ours-1.0.dist-info/RECORD", false),
      ("six/_virtualenv.py", false),
      ("_virtualenv.d/ours.py", false),
      ("_virtualenv.py", true),
      ("pip-24.0.virtualenv", true),
      ("__pycache__/six.cpython-311.pyc", true),
      ("../ours.py", true),
    )
    if each(true, false) { put(in_site(path), "{path},,") } else { link(in_site(path), "/gone") }
    expect judged() == [if is_allowed { pip_goes } else { stray(path) }]
  })
}

test "a RECORD's paths start from its own site-packages, however they're spelled" with scenarios {
  with_recipes(checked_recipes, () => {
    put_venv(each("./x//../a.py,,", "../site-packages/a.py,,", "../../../../.venv/{site}/a.py,,"))
    put(in_site("a.py"))
    expect judged() == [pip_goes]
    put("ann/.venv/lib/python3.12/site-packages/six.py", "# six")
    expect judged()
      == [pip_stays("lib/python3.12/site-packages/six.py isn't something that its tool writes")]
  })
}

test "the first stray file in byte order is named, and a whole path lists none" with scenarios {
  with_recipes(checked_recipes, () => {
    put_venv("/a.py,,\n")
    for path in ["a/b.py", "a.py"] { put(in_site(path)) }
    expect judged() == [stray("a.py")]
  })
}

test "a file is only exempt if it's scratch to each recipe that has pip's records" with scenarios {
  with_recipes(checked_recipes, () => {
    put_venv()
    put(in_site("__pycache__/ours.py"))
    has_records = each(true, false)
    other = `{"folder": ".venv", "needs": ["*.txt"], "stamps": ["*.cfg"]`
      + if has_records { `, "records": "pip"}, ` } else { "}, " }
    venv = `{"folder": ".venv"`
    write_file("recipes.json", checked_recipes.replace(venv, other + venv))
    expect judged() == [if has_records { stray("__pycache__/ours.py") } else { "{pip_goes}, pip" }]
  })
}

fn altered(path: Str) -> Text { pip_stays("{path} differs from what was installed") }

test "an edit keeps a venv whatever its time, in site-packages or above it" with scenarios {
  with_recipes(checked_recipes, () => {
    put_venv(row("../../../bin/six", "run 1"))
    put("ann/.venv/bin/six", "run 1")
    expect judged() == [pip_goes]
    put(in_site("six.py"), "# 666", at: -3600)
    expect judged() == [altered("{site}/six.py")]
    put("ann/.venv/bin/six", "run 2")
    expect judged() == [altered("bin/six")]
    put(in_site("tools/ours.py"))
    expect judged() == [stray("tools/ours.py")]
  })
}

// The hashes are written out, so they share nothing with the program.
test "a file has to match one of its hashes, and those of missing files are ignored"
    with scenarios {
  with_recipes(checked_recipes, () => {
    put_venv("tests/__init__.py,sha256=jSzvuyHGODu4kJKSFegElRWOjN8LYiIAOEZ9pzWl5FQ,6\r\n")
    install(
      "kit",
      """
        "web_kit/a,b.py",sha256=nia_NpkRxFwkPGhBR7I_yeHc_PJX0pmhxjIBam_NM_Q,6
        tests/__init__.py,sha256=Pt_8Wp8On9OswV4tub7iClkRLGjTI121dIuczyp5AKQ,6
        tests/__init__.py,,
        web_kit/gone.py,sha256=ypeBEsobvcr6wjGzmiPcTaeG7_gUfE5yuYB3ha_uSLs,1
        ../../../../requirements.txt,sha256=ypeBEsobvcr6wjGzmiPcTaeG7_gUfE5yuYB3ha_uSLs,1
        """,
      is_requested: false,
    )
    put(in_site("web_kit/a,b.py"), "x = 1\n")
    text = each("# six\n", "# kit\n", "# our\n")
    put(in_site("tests/__init__.py"), text)
    expect judged()
      == [if text == "# our\n" { altered("{site}/tests/__init__.py") } else { pip_goes }]
  })
}

test "only a sha256 counts, and only as pip writes it" with scenarios {
  with_recipes(checked_recipes, () => {
    hash = "nia_NpkRxFwkPGhBR7I_yeHc_PJX0pmhxjIBam_NM_Q"
    (field, goes) = each(
      (Text("md5=0"), true),
      (Text("SHA256=0"), true),
      (Text("sha256="), false),
      ("sha256={hash}", true),
      ("sha256={hash}=", false),
      ("sha256={hash.replace("_", "/")}", false),
    )
    put_venv("a.py,{field},999")
    put(in_site("a.py"), "x = 1\n")
    expect judged() == [if goes { pip_goes } else { altered("{site}/a.py") }]
  })
}

test "a link matches no hash, and a scratch file needn't" with scenarios {
  with_recipes(checked_recipes, () => {
    put_venv(row("a.py", "# six") + row("__pycache__/six.pyc", "old") + "b.py,,")
    put(in_site("__pycache__/six.pyc"), "new")
    link(in_site("b.py"), "six.py")
    expect judged() == [pip_goes]
    link(in_site("a.py"), "six.py")
    expect judged() == [altered("{site}/a.py")]
  })
}

test "the hashes of pip, setuptools and wheel don't count, and all others do" with scenarios {
  with_recipes(checked_recipes, () => {
    put_venv()
    (name, goes) = each(
      ("pip", true),
      ("Setuptools", true),
      ("wheel", true),
      ("pip_tools", false),
      ("pip-tools", false),
    )
    install(name, is_requested: false)
    put(in_site("{name}.py"), "patched")
    expect judged() == [if goes { pip_goes } else { altered("{site}/{name}.py") }]
  })
}

fn not_required(name: Str) -> Text { pip_stays("{name} isn't in requirements.txt") }

test "a package that was asked for has to be named by a line of requirements.txt" with scenarios {
  with_recipes(checked_recipes, () => {
    put_venv()
    install("Plot")
    put("ann/more.txt", "plot\n")
    (text, goes) = each(
      ("six==1.0\nplotly\n# plot\n", false),
      ("six\nplot @ file:///Users/bob/plot.whl\n", false),
      ("six\nplot @ FILE:plot.whl\n", false),
      ("six\nplot2\nplot-\n./plot\n-e plot\n", false),
      ("-r more.txt\n", false),
      ("SIX\nplot==2.0 ; python_version > '3'\nflask", true),
      ("six\r \tplot @ https://a.example/plot.whl", true),
    )
    put("ann/requirements.txt", text)
    expect judged() == [if goes { pip_goes } else { not_required("Plot") }]
  })
}

test "a path in requirements.txt names no package, whether or not it's there" with scenarios {
  with_recipes(checked_recipes, () => {
    put_venv()
    install("mylib")
    if each(false, true) { put("ann/mylib/setup.py") }
    (text, goes) = each(
      ("mylib/out/mylib-1.0-py3-none-any.whl\n", false),
      ("  mylib\\out\\mylib-1.0.tar.gz\r\n", false),
      ("mylib/\n", false),
      ("mylib@https://a.example/mylib-1.0-py3-none-any.whl\n", true),
      ("mylib==1.0 \\\n    --hash=sha256:00\n", true),
      ("mylib/docs\nmylib  # see docs/a.md\n", true),
    )
    put("ann/requirements.txt", "six\n{text}")
    expect judged() == [if goes { pip_goes } else { not_required("mylib") }]
  })
}

// A line of requirements.txt, and whether it has pip download the package that ~ stands for. In
// `text`, ^ stands for a slash of either kind.
table Requirement | text: Str                      | downloads: Bool {
  bare            | "~"                            | true
  pinned          | "~==1.0"                       | true
  extras          | "~[fast] >= 1"                 | true
  marker          | "~; platform_release != 'a^b'" | true
  address         | "~@https://a.example/~.whl"    | true
  comment         | "~ # was vendor^~"             | true
  continued       | "~ \\\n  --hash=sha256:00"     | true
  folder          | "~^"                           | false
  wheel           | "~^out^~-1.0-py3-none-any.whl" | false
  folder_extras   | "~^.[fast] # ours"             | false
  inner_folder    | "vendor^~"                     | false
  dotted_folder   | ".^~"                          | false
  whole_path      | "^~"                           | false
  archive         | "~-1.0.tar.gz"                 | false
  editable        | "-e ~^"                        | false
  file_address    | "~ @ file:///~.whl"            | false
  commented_out   | "# ~"                          | false
}

data Line { requirement: Requirement, is_ours: Bool, is_indented: Bool, has_backslashes: Bool }

fn Line.written(self) -> Text {
  text = @requirement.text
    .replace("~", if @is_ours { "My.lib" } else { "other" })
    .replace("^", if @has_backslashes { "\\" } else { "/" })
  "{if @is_indented { " \t" } else { "" }}{text}\n"
}

test "a venv goes just if pip would download its package again" (lines: List<Line>, saved: Saved)
    with scenarios {
  with_recipes(checked_recipes, () => {
    put_venv()
    install("my_lib")
    put("ann/requirements.txt", saved.bytes(lines.map(line => line.written()).join("") + "six"))
    comes_back = lines.any(line => line.is_ours and line.requirement.downloads)
    expect judged() == [if comes_back { pip_goes } else { not_required("my_lib") }]
  })
}

test "a name's case and its runs of signs don't matter, however the file is saved" with scenarios {
  with_recipes(checked_recipes, () => {
    put_venv()
    install(each("Web_Kit", "web.kit", "web-kit"))
    (name, goes) = each(("web-kit", true), ("WEB._-kit", true), ("webkit", false), ("web", false))
    put("ann/requirements.txt", each(Saved.all).bytes("six\r\n# ours\r\n  {name}[fast]>=1.0\r\n"))
    expect (judged() == [pip_goes]) == goes
  })
}

test "a dependency needs no line, and nor do pip, setuptools and wheel" with scenarios {
  with_recipes(checked_recipes, () => {
    put_venv()
    install("numpy", is_requested: false)
    for name in ["pip", "setuptools", "Wheel"] { install(name) }
    expect judged() == [pip_goes]
    install("pip_tools")
    expect judged() == [not_required("pip_tools")]
    put(in_site("six.py"), "edited")
    expect judged() == [altered("{site}/six.py")]
  })
}

test "a requirements.txt that's a link names nothing" with scenarios {
  with_recipes(checked_recipes, () => {
    write_file("recipes.json", checked_recipes.replace(`["requirements.txt"]`, `["*.txt"]`))
    put_venv()
    lose("ann/requirements.txt")
    put("ann/more.txt", "six")
    link("ann/requirements.txt", "more.txt")
    expect judged() == [not_required("six")]
  })
}

test "a file that pip's check can't read puts its team on hold" with scenarios {
  with_recipes(checked_recipes, () => {
    put_venv()
    file =
      each(in_site("six.py"), in_site("six-1.0.dist-info/RECORD"), Text("ann/requirements.txt"))
    heaps.set_mode(file, 0)
    expect judged()
      == ["on hold: can't read {file}: access is denied", pip_stays("the team is on hold")]
  })
}

const no_records = "no records of pip's were found in it"

fn put_windows_venv() {
  put("ann/requirements.txt", "flask\n")
  put("ann/.venv/pyvenv.cfg", "home = C:\\Python311\n")
  put("ann/.venv/Lib/site-packages/plot.py", "x = 1\n")
  put(
    "ann/.venv/Lib/site-packages/plot-1.0.dist-info/RECORD",
    "plot.py,,\nplot-1.0.dist-info/RECORD,,\n",
  )
}

test "a venv from Windows stays, since it has no package by pip's rules" with scenarios {
  with_recipes(checked_recipes, () => {
    put_windows_venv()
    before = heaps.files()
    expect judged() == [pip_stays(no_records)]
    expect run_command("strip heap -r recipes.json --trust-times").exit_code == 0
    expect heaps.files() == before
  })
}

test "a venv with no package breaks pip's other rules first, and pip itself is one" with scenarios {
  with_recipes(checked_recipes, () => {
    put("ann/requirements.txt", "six\n")
    put("ann/.venv/pyvenv.cfg")
    expect judged() == [pip_stays(no_records)]
    put(in_site("_virtualenv.py"))
    expect judged() == [pip_stays(no_records)]
    put(in_site("pip.py"))
    expect judged() == [stray("pip.py")]
    install("pip")
    expect judged() == [pip_goes]
  })
}

test "having no records comes after a recipe's reason, and before a demo's or a hold"
    with scenarios {
  with_recipes(checked_recipes, () => {
    put_windows_venv()
    expect planned() == [lost_times, pip_stays("{no_records}; the team is on hold")]
    put("ann/DEMO.txt", ".venv")
    expect judged() == [pip_stays("{no_records}; the demo in ann/DEMO.txt needs it")]
    lose("ann/DEMO.txt")
    put("ann/requirements.txt", "")
    expect judged() == [pip_stays("can't be rebuilt without requirements.txt")]
  })
}

test "a requirements.txt that can't be read holds its team, even with no package" with scenarios {
  with_recipes(checked_recipes, () => {
    put_windows_venv()
    heaps.set_mode("ann/requirements.txt", 0)
    expect judged() == [
      "on hold: can't read ann/requirements.txt: access is denied",
      pip_stays("the team is on hold"),
    ]
  })
}

test "a recipe without records reads none, though another recipe has them" with scenarios {
  with_recipes(checked_recipes, () => {
    write_file("recipes.json", checked_recipes.replace(`, "records": "pip"`, ""))
    put_venv()
    install("Plot")
    heaps.set_mode(in_site("six-1.0.dist-info/RECORD"), 0)
    expect judged() == [pip_goes]
  })
}

// Something that may have happened to a team that has a node_modules, a venv and a dist.
type Event =
  | move_package_in
  | break_lock
  | lose_tarball
  | edit_module
  | add_module
  | install_unlisted
  | protect_record
  | link_packages_to_dist
  | link_venv_to_packages
  | link_dist_to_venv
  | list_demo
  | rebuild_dist
  | rebuild_venv
  | work_later

fn Event.happen(self) {
  match self {
    :move_package_in => put("ann/node_modules/@a/ours/index.js")
    :break_lock => put("ann/package-lock.json", "<<<<<<< HEAD")
    :lose_tarball => lose("ann/pad.tgz")
    :edit_module => put(in_site("six.py"), "edited")
    :add_module => put(in_site("ours.py"))
    :install_unlisted => install("plot")
    :protect_record => heaps.set_mode("ann/package.json", 0)
    :link_packages_to_dist => link("ann/node_modules/pad/site", "../../dist")
    :link_venv_to_packages => link("ann/.venv/bin/pad", "../../../bob/node_modules/pad")
    :link_dist_to_venv => link("ann/dist/python", "../.venv/pyvenv.cfg")
    :list_demo => put("ann/DEMO.txt", "dist")
    :rebuild_dist => put("ann/dist/index.html", at: heaps.build_time)
    :rebuild_venv => put("ann/.venv/pyvenv.cfg", at: heaps.build_time)
    :work_later => for n in 0..6 { put("ann/src/{n}.js", at: heaps.build_time) }
  }
}

// Returns a file that only the team has, or that can't be installed again.
fn Event.file_at_stake(self) -> Text? {
  match self {
    :move_package_in => Text("ann/node_modules/@a/ours/index.js")
    :break_lock | :lose_tarball | :protect_record => Text("ann/node_modules/pad/index.js")
    :edit_module => in_site("six.py")
    :add_module => in_site("ours.py")
    :install_unlisted => in_site("plot.py")
    else => none
  }
}

// This goes by what would hurt, and knows nothing of the seven rules.
test "records lose nothing that's at stake, or that would stay without them" (
  events: Set<Event>,
  trusts_times: Bool,
) with scenarios {
  with_recipes(checked_recipes, () => {
    put_npm("ann", [("pad", from_tarball("pad.tgz"))])
    put("ann/pad.tgz")
    put("ann/dist/index.html")
    put_venv()
    put_npm("bob")
    put("bob/node_modules/.package-lock.json", lock_of([("pad", first_version)]), heaps.build_time)
    put("bob/node_modules/pad/index.js", at: heaps.build_time)
    for event in events { event.happen() }

    option = if trusts_times { "--trust-times" } else { "" }
    unchecked = checked_recipes.replace(`, "records": "npm"`, "").replace(`, "records": "pip"`, "")
    write_file("recipes.json", unchecked)
    without = planned(option)

    write_file("recipes.json", checked_recipes)
    before = heaps.files()
    checked = planned(option)
    expect heaps.files() == before and checked.has(lost_times) == without.has(lost_times)
    (rows, old_rows) = (folder_rows(checked), folder_rows(without))
    for at, old_row in old_rows {
      if old_row.starts_with("keep") { expect rows[at].starts_with("keep") }
    }

    at_stake = events.keys().filter_map(event => event.file_at_stake())
    if at_stake.is_empty() { expect checked == without }
    expect run_command("strip heap -r recipes.json {option}".trim()).exit_code == 0
    expect at_stake.all(file => heaps.files().has(file))
  })
}

fn folder_rows(lines: [Text]) -> List<Text> {
  lines.filter(line => not line.starts_with("on hold"))
}

test "whatever fails, a venv that was edited stays" with scenarios {
  set_time_limit(120s)
  with_recipes(checked_recipes, () => {
    put_venv()
    put(in_site("six.py"), "edited")
    heaps.sync()
    before = heaps.files()
    _ = simulate(() => run_command("strip heap -r recipes.json --trust-times"))
    expect heaps.files() == before
  })
}
