# Reviews

Bugs 1, 4 and 5 below have since been fixed, and so has the venv that went with `mylib/out/….whl`.
Bugs 2, 3, 6, 7 and 8 stand.

## 2027-01-08, at 9286623
I ran the built program on the real disk, with the sample recipes. These all worked:
- `--team` with odd names (dashes, blanks, control characters, not UTF-8), each kind of wrong name,
  and another team's demo, link, hard link and leftover.
- A strip of 200 teams that was killed and run again, and a second run beside it.
- Pipes, sockets, dangling links, stale tickets and folders 1,500 deep.

I also tried real venvs and cargo builds, many spellings of a path, large datasets and the gaps
below. I didn't try unreadable files, mounts or a power cut, and the npm, yarn and Vite projects
were made up. Below, "a Vite project" is one whose dist would go if nothing needed it.

### Bugs, worst first
**1. A demo loses the target of a link that has the target's own name.**
- Input: on its laptop, a team has a Vite project in hack/, with a DEMO.txt of `demo`. There it runs
  `mkdir demo; ln -s "$PWD/dist" demo/`. The folder is copied with `cp -a` to heap/ann, so
  ann/demo/dist is a link to /Users/ann/hack/dist.
- Right: ann/dist stays. SPEC.md keeps the targets of a demo's links, and NOTES.md says that
  "/Users/ann/hack/dist keeps ann's dist".
- Seen: `removed  dist`, with no doubt or hold, and exit 0. If the link is called demo/site, dist
  stays. It's the same outside a demo: with ann/demo/node_modules as a link to
  /Users/ann/hack/node_modules, ann/node_modules is removed. If DEMO.txt lists `demo/dist`, the team
  is held, since that "isn't there".

**2. A module's path with no extension keeps nothing, if a whole path is on its way.** In each of
these, ann/web is a Vite project.
- Input A: ann/DEMO.txt lists s.js, which has `require("/Users/ann/hack/web/dist/app")`.
  web/dist/app.js exists.
- Input B: there's no demo. ann/site is a link to /Users/ann/hack/web, and ann/a.js has
  `import "./site/dist/app"`.
- Input C: ann/DEMO.txt lists s.js, which has `require("HEAP/ann/server")`, where HEAP is the heap's
  whole path. ann/server.js has `express.static("web/dist")`.
- Right: web/dist stays. README.md counts `import "./dist/a"`. NOTES.md says that a demo's link may
  leave out .js, that a whole path counts, and that a link from a laptop means its tail.
- Seen: `removed  web/dist` in all three, with no doubt. With `.js` written out it stays in each, and
  it does with `require("./server")` in C.

**3. A demo's 1.3 MB table takes over two minutes to plan.**
- Input: ann/DEMO.txt lists app.py, which has `open("data/labels.csv")`. data/ has 10,000 folders, p0
  to p9999, each with five files such as p7/images/p7_0.png. labels.csv has a row for each file, such
  as `p7,images/p7_0.png,1`.
- Right: seconds. With the rows written as `p7/images/p7_0.png,1` it takes 1.1 s, and README.md gives
  12 s for 1 GB of rows.
- Seen: 139 s, with nothing printed meanwhile. With three files in each, 1,000 folders take 0.7 s,
  2,000 take 3.1 s and 4,000 take 12 s. The answer is right.

### For the owner to decide
In each of these the folder was removed with no warning. README.md or NOTES.md allows it, though
the first four are easy to miss there.

- **A file that was moved into a venv or a cargo target is lost for good.** It keeps its older time,
  so it looks like no edit. I lost levels/1.json after `cargo build; mv levels target/debug/`, and an
  older venv/bin/start.sh and venv/share/model.pt, which no RECORD lists. The same move into a Vite
  dist or an npm package keeps the folder, though the report blames another file.
- **A folder goes though a local dependency is gone.** requirements.txt has
  `mylib/out/mylib-1.0-py3-none-any.whl`, and mylib/ wasn't handed in. That line "names" mylib, so
  the venv goes with the last copy of it. With `./` in front, it stays. A cargo target goes too if
  the crate of a `path = "../k"` dependency is missing.
- **Any file meets Vite's `src/**`.** dist goes if src has only an emptied main.js and a .DS_Store.
- **A laptop's path can be taken for the wrong folder.** With a team called app, ann's demo link to
  /Users/ann/app/dist keeps app/dist and loses ann/dist. With a second Vite project in ann/demo, a
  link from there to /Users/ann/hack/dist keeps demo/dist and loses dist.
- **A listed demo may no longer run.** A listed s.js with `require("pad")` loses node_modules. A
  DEMO.txt of `http://localhost:8000/web/dist/` loses web/dist. So does a listed script with that
  address, `cd web && npm run preview`, `node server` (where server.js names web/dist),
  `~/hack/web/dist`, `$HOME/hack/web/dist`, `${D:-web/dist}`, `%~DP0web\dist` or `“web/dist”`. A
  script in Windows-1252 loses café/dist, and a listed .map file keeps nothing that it names.
- **Some links in a page keep nothing:** an import map, `src="C:\Users\ann\hack\web\dist\app.js"`,
  `file://localhost/…`, a path that depends on `<base href>`, and `../dist` from behind a linked
  folder. A link to WEB/dist kept web/dist and lost Web/dist.
- **One old file lifts the hold for lost times.** Adding a rules.pdf that keeps its own older time, as
  `mv` does, lifted a copied team's hold. Rule 8 in NOTES.md reads as if that can't happen.
- **Other limits that are already listed:** an edit within the grace, or to every file of a dist at
  once; an unlisted package under yarn; a crate that lost its src but has another crate inside; and a
  venv whose version isn't the pinned one.

These two lose nothing:
- **`--team` can be far slower than the whole heap.** With 200 teams that each have 100 MB of scripts
  in node_modules, a plan took 1.1 s for all and 39 s for one. That was from the cache, since the
  teams' files were hard links. A real heap would have 20 GB read for each run. README.md's 13 s
  against 7 understates it.
- **Any demo.txt in a package keeps its node_modules,** even one that only says `hello`.

## 2027-01-08, second review, at d79f777
The code is the same as above, so those bugs stand. These all worked, on the real disk:
- 2,162 strips in which strace failed one system call with EACCES or EIO, for each call that opens,
  lists, examines, reads, locks, renames, erases or syncs. None lost a file that should stay or left
  half a folder under its own name, and the next strip always finished.
- Projects inside projects, a team that's a hard-linked copy of another (the savings match `du`), and
  one leftover in two teams that are stripped together.
- Paths over 4,096 bytes, times from 1901 to past 2400, a heap reached by a link, recipes that are
  piped in or cut short, and a report to a full disk.
- Go's and Python's whole libraries as demos, and a site of 1,000 pages that all link to each other.
  None took over 7 s.

I didn't try real permissions, mounts or a power cut. The npm and Vite projects were made up. Below,
ann/web is a Vite project, and each removal came with no doubt or hold, and exit 0.

### Bugs, worst first
**4. A listed Makefile loses the program that it runs with `@`.**
- Input: `cargo new --name game ann`, built with `cargo build --release`. ann/DEMO.txt lists Makefile,
  whose rule `demo:` has the command `@./target/release/game`.
- Right: target stays. README.md keeps "the paths that its text files name", and this one is written
  out whole.
- Seen: `removed  target`. `make demo` worked before, and now fails. Without the `@`, target stays.
  web/dist is lost likewise for make's `-web/dist/app.js`, a batch file's `@web\dist\index.html` and
  a notebook's `"!./web/dist/app.js\n"`.

**5. A demo's line that names nothing holds nobody, if it starts with a slash and its last name is a
common one.**
- Input A: ann/DEMO.txt has `/dist/index.html`, meaning the one in web. There's no ann/dist. An
  unrelated index.html is in ann, or at the top of the heap, where it does this for every team.
- Input B: ann is itself a Vite project, and its DEMO.txt has `/build/index.html` by mistake.
- Right: a hold. README.md says "If a line names something that isn't there, the team is put on
  hold". NOTES.md only gives its rule of the longest tail for a link.
- Seen: the demo's dist is removed in both. Each is held if the line has no leading slash, and A is
  held without the unrelated page.

**6. A link keeps nothing if its quotes are written as HTML entities.**
- Input: ann/p.html has `<div style="background:url(&quot;web/dist/a.png&quot;)">`, which is how a
  browser writes out such a style.
- Right: web/dist stays. README.md counts a style's address, "with its escapes undone".
- Seen: `removed  web/dist`. With `url('web/dist/a.png')` it stays. It's also lost with `&#x27;` for
  the quotes, with `onclick="location.href=&quot;web/dist/index.html&quot;"`, and with a refresh to
  `url=&#39;web/dist/index.html&#39;`. Listing the first page as the demo saves web/dist, but not if
  the project is called `my app`.

**7. A path with a `\u` escape keeps nothing.**
- Input: ann/café is a Vite project. ann/DEMO.txt lists c.json, which Python's `json.dumps` wrote as
  `{"root": "caf\u00e9/dist"}`. Or with no demo, ann/p.js has `import "./caf\u00e9/dist/app.js"`.
- Right: café/dist stays. The demo names it, and README.md undoes a link's escapes.
- Seen: `removed  café/dist` in both. With `é` written out, it stays.

**8. One dataset that many demos link to takes five minutes to plan.**
- Input: train.csv, at the top of the heap, has 99 MB of rows such as `7,user7,49.5,yes`. Each of 200
  teams has a symbolic link train.csv to ../train.csv, and lists an app.py with `open("train.csv")`.
- Right: seconds. With `open("../train.csv")` and no links, it takes 1.4 s.
- Seen: 312 s, and the answer is right. One team can do it too: a demo with links from 100 folders to
  one 22 MB file takes 35 s, against 0.7 s with one link.

### For the owner to decide
README.md or NOTES.md allows each of these, but the folder was removed with no warning.

- **A script's `img.src` starts from the script, where a browser starts from the page.** ann/index.html
  loads js/app.js, which has `img.src = "web/dist/a.png"`. web/dist goes, though README.md's table has
  that very form. It also goes if a listed web/show.html loads ../js/app.js, which has `"dist/a.png"`.
- **One `git pull` lifts the hold for lost times.** A cloned team with a committed, hand-edited dist
  was held. After a later pull that only added a README.md, dist went, since the files in .git count
  as the team's own.
- **The last copy of a module can go if its name has a dot.** model.v2.py is missing, but model.py
  stands in for it, so \_\_pycache\_\_ goes with model.v2.cpython-311.pyc.
- **A rename, a new link or a changed mode is no hand edit.** dist went after `mv index.html 404.html`,
  `ln -s a.png logo.png` and `chmod +x app.js` in it. README.md only warns of a removal.
- **Vite's public/ isn't needed.** If it's a dead link to a laptop, dist goes with the only video.mp4.
- **More demos that no longer run:** a listed app.py with `import server`, where server.py names
  web/dist; `cd web && node ../server.js`, where server.js names `dist`; and a name with a space in
  `docker run -v "$PWD/my app/dist:/srv"` or in YAML's `root: my app/dist`.
- **Lists that are passed over:** Windows's DEMO.txt.txt, the path in `https://a.example/v or web/dist`,
  and `admin/dist` in a web/dist/DEMO.txt, which was meant from the team's top.

These two only keep too much, and blame a file that was never lost:
- A package with nothing but an empty \_\_init\_\_.py "can't be rebuilt without \*.py". A copy of a
  real Python library got 1,793 such doubts.
- The compiled gunicorn.conf.py "can't be rebuilt without gunicorn.py".
