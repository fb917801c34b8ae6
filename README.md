# declutter

After a hackathon, most of what the teams hand in is downloaded packages and build output. This
program finds those folders, and removes the ones that the evidence says can be made again. It keeps
a folder if the files that rebuild it are missing, if someone edited it by hand, or if a demo or a
link needs it. It runs on Linux.

It works on a *heap*, which is a folder that has one folder for each team. A file of *recipes* tells
it which files mark a project, and which folders that project's tools generate.

## Try it
Run these from the top of this project. They build the program and make a heap of two teams. Bob has
a compiled file whose source, model.py, is lost.

```sh
stet build -o tmp/declutter
for team in ann bob; do
  mkdir -p tmp/heap/$team/__pycache__
  echo 'print("hello")' > tmp/heap/$team/app.py
  touch -d '1 hour ago' tmp/heap/$team/app.py
  echo compiled > tmp/heap/$team/__pycache__/app.cpython-312.pyc
done
echo compiled > tmp/heap/bob/__pycache__/model.cpython-312.pyc
```

`plan` says what would be removed, and changes nothing. The sizes depend on your disk.

```console
$ tmp/declutter plan tmp/heap --recipes recipes.json
ann: would free 8.2 kB in 1 folder
  remove  __pycache__  8.2 kB  python

bob: would free 0 B in 0 folders, with doubts about 12.3 kB in 1 folder
  keep  __pycache__  12.3 kB  can't be rebuilt without model.py

Total for 2 teams: would free 8.2 kB in 1 folder, with doubts about 12.3 kB in 1 folder
```

`strip` removes it for good. If a strip is interrupted, run it again.

```console
$ tmp/declutter strip tmp/heap --recipes recipes.json
ann: freed 8.2 kB in 1 folder
  removed  __pycache__  8.2 kB  python

bob: freed 0 B in 0 folders, with doubts about 12.3 kB in 1 folder
  kept  __pycache__  12.3 kB  can't be rebuilt without model.py

Total for 2 teams: freed 8.2 kB in 1 folder, with doubts about 12.3 kB in 1 folder
```

The exit code is 0 if the run finished, with or without doubts. It's 1 if a removal failed or the
report was lost, and 2 if the run couldn't start.

Before you strip a real heap:
- **Copy it in a way that keeps the files' times,** such as `cp -a`, `rsync -a` or tar, since those
  are how a hand edit shows. A team that seems to have lost them is put *on hold*, which means that
  none of its folders is removed.
- Ask each team to list its demo in a DEMO.txt, with a file or a folder on each line.
- Read the plan, and the [limits](#limits) below.

## What is proved, and what is only tested
`stet prove` proves these for every input:
- **A plan changes nothing.** A strip only renames and erases folders that its plan found removable,
  and all else that it makes or removes has a [ticket's](#interrupted-runs) name. It erases each of
  a team's removable folders, or returns a failure for it.
- **A folder is removable just when [the rules](#which-folders-go) say so,** given the files that
  were found, the check of its records and what the search for demos and links reported. So none
  goes for its name alone, if a file that its recipe needs is missing, or if its times show an edit.
- **A few new files don't hide [lost times](#lost-times).** If all of a team's files were dated
  within five minutes, it still counts as copied after it gains up to five of its own, and fewer
  than it had, unless one has an older time.
- **[Records](#records) only pass if they meet their rules,** given what was parsed from them, and
  npm's then always do. The check changes nothing, and only reads inside the folder's project.
- **What a demo or a link is found to need stays.** No path that was followed goes through a
  removable folder. Each demo list that was found is read, and what its lines lead to stays, with
  all that's in it and the targets of its symbolic links. All that stays is searched, and each link
  that's read there is followed.
- **A team is held if any of its files is reported as unreadable,** and every team is if that's part
  of a demo. A list outside generated folders holds its team if a line leads nowhere, or starts with
  a slash and only leads somewhere by a tail.
- **With `--team`, no other team's folder is renamed or erased.** Nothing is changed or reported
  until each name has been found to be a team's.
- **A team is only stripped after a second walk** could read all of it, and got the same hash of its
  files' names, sizes, modes and times.
- **A ticket is safely on the disk before its folder is renamed.** It's only removed once that
  folder is erased, or if the plan has no folder with its name.

At run time, the program also can't reach any file but the recipes and the heap.

The proofs take the answers of these jobs as given, so they are only tested:
- **Finding all that a demo or a page needs.** That means reading a list's lines and a file's paths,
  choosing which to try and from where, working out where each leads, and reporting a read that
  fails on the way. Most of the limits below come from this job.
- Reading the options and the recipes, matching a pattern, and telling a page, a demo list or a
  leftover by its name.
- Walking the disk, and sorting what's there into a team's own files and generated folders. A team's
  name is taken to be a real one, which isn't empty and has no slash.
- Parsing the records, telling what's a package or is exempt, comparing names, hashing a file, and
  working out where a record's path leads.

It's also only tested that the search and pip's check keep no more than they have to, that records
never lose a folder that would stay without them, that a changed team gets another hash, that each
folder is whole or gone after a crash, that a strip goes on to every team, and that two runs don't
overlap. So are the report, its savings and the exit codes.

`stet test --scripts` runs the tests. Most run the whole program on a simulated machine, where they
kill it, cut its power, fail its disk, and check random heaps against slow models and a simulated
kernel. What can't be read is only tested there. The scripts in test/ use the real disk. The npm,
cargo, pip and Python sample recipes are tested on made-up projects, and the first three were tried
by hand on real output. The yarn, pnpm and Vite ones haven't been tried on real output.

## The rules in detail
[NOTES.md](NOTES.md) has the finer points of these, and the rules that must always hold.

### Which folders go
A folder is removable if all of these are true:
1. A recipe's marker is in its project, and that recipe's stamp is in the folder.
2. It satisfies each such recipe: its `needs`, `contains`, `source_extension` and `records`. Its
   times show no hand edit, and no stamp is dated more than a day ahead.
3. It has no .git or .hg in it, and no folder that's write-protected or on another disk.
4. No demo needs it, and nothing that stays links into it.
5. Its team isn't on hold, and was named with `--team` if any was.

A team is on hold if one of its files or folders can't be read, if its times seem lost, or if its
demo list is broken. The report names what to mend.

### Recipes
[recipes.json](recipes.json) has samples for npm, yarn, pnpm, Vite, cargo, pip and Python. A recipe
has a `name`, the `markers` (any one of which makes a folder a project), and a list that the project
`generates`. Each item of that list has these fields, of which the first three are required:

| Field | Meaning |
|-|-|
| `folder` | The generated folder's name, directly inside the project. |
| `needs` | The project's files that rebuild it. Each pattern has to match one that isn't empty. |
| `stamps` | The files in it that the tool writes last. One has to be there, and a file that's newer than all of them is a hand edit. |
| `packages` | Subfolders that are unpacked in one go. A file that's newer than its package's oldest is a hand edit, even if the tool ran again later. |
| `written_at_once` | If true, the same goes for the whole folder. |
| `scratch` | Files whose times don't matter, such as caches. |
| `grace_seconds` | How much newer a file may be without counting as an edit. It's 10 by default. |
| `contains` | All that the tool writes. If it's given, any other file keeps the folder. |
| `source_extension` | With `.py`, a file a.x.pyc in the folder needs a.py in the project. An empty one counts as missing, unless its name before the extension is `__init__`. |
| `records` | `"npm"` or `"pip"`. The folder's packages are checked against that tool's own records. |

Patterns match a whole relative path, and may use `*`, `**`, `?`, `[a-z]` and `{a,b}`.

### Lost times
Take the five minutes (300 seconds, inclusive) from a team's oldest file. Its own files are those
outside generated folders, and demo lists never count. It's on hold if both of these are true:
- A folder that its recipes would let go has a file from those minutes.
- At most five of its own files are later, and they're fewer than its own files from those minutes.

`--trust-times` lifts that hold, at the risk of losing an edit.

### Records
The npm and pip samples have `records`. They're checked for a folder that its recipes would let go,
and it stays for the first rule below that it breaks. The report names the first offender in byte
order, ahead of any demo, link or hold.

**npm.** The lock is npm-shrinkwrap.json, or else package-lock.json. A package is anything without a
leading dot in node_modules or in an @scope folder there, and likewise in a package's own
node_modules. Links count, but aren't followed.
1. package.json, the lock and the folder's .package-lock.json are JSON objects, and the last two
   have a `packages` object.
2. Those two list each package, with the same version or none. It's a link just when the lock says.
3. A package that the lock resolves to `file:` leads to a regular file that isn't empty, in the same
   team, outside generated folders and through no link.

**pip.** A package is a NAME-VERSION.dist-info folder in lib/*/site-packages. Scratch files are
exempt from rules 5 and 6, and pip, setuptools and wheel from rules 6 and 7.

4. Each package has a RECORD, with three fields in every row that isn't blank.
5. Every file or link under site-packages is in some RECORD, but for virtualenv's own.
6. Every file that has `sha256=` hashes matches one, whatever its time.
7. A line of requirements.txt names each package that has a REQUESTED file. A line with `file:` in
   it names none. Nor does a path, which is a line with a slash or a backslash straight after its
   first name, such as `mylib/out/mylib.whl`, whether or not the path is there.

A folder that passes those four but has no package stays too, as one from Windows does, with its
Lib/site-packages. The report says `no records of pip's were found in it`.

### Demos
A team lists its demo in a DEMO.txt anywhere in its submission. Each line is a file or a folder,
relative to the list. Blank lines, web addresses and lines that start with `#` are skipped. If a
line names something that isn't there, the team is put on hold, unless the list is inside a
generated folder. If a list or any of its demo can't be read, every team is, since a demo may use
another team's folders.

A line that starts with a slash or a backslash is there only if all of it leads somewhere: from the
list's folder, from one above that in the same team, or as a whole path into the heap. So a laptop's
path such as `/Users/ann/hack/web/dist` puts its team on hold, though its tail still keeps web/dist.

What's listed survives, with the targets of its symbolic links and the paths that its text files
name, and so on from those. In those files, any word, shell argument or quoted text may be a path,
with or without a full stop after it. A backslash may also stand for a slash, or escape a space or a
sign, and a start such as `$HERE/` or `%~dp0` is dropped. Each is tried as it's written, and without
the whole run of `@`, `-`, `+` and `!` at its start, as in a Makefile's `@./target/release/game`.

A path may start from the file's folder or one above it, or from any folder of the same team that
the same file names, and so on from there, in any order. So `start web\dist\index.html`,
`cd web && npx serve dist` and `path.join(__dirname, "web", "dist")` all keep web/dist. Naming a
folder doesn't make all of it part of the demo, or a starting place for another file's words.

In a demo's .html, .htm and .css files, `..` may also go back up the last symbolic link to a folder
on the way to that file, as it does in a browser. So if web/show is a link to ../pages, then
`../dist/a.js` in web/show/p.html keeps web/dist.

### Links
Outside a demo, a folder stays if anything that stays links into it, by a symbolic link or by a link
in a page. A page is a file that ends in .html, .htm, .svg, .css, .scss, .md, .js, .mjs, .cjs, .jsx,
.ts, .tsx, .vue or .svelte. These forms count, in a demo too:

| Form | Example |
|-|-|
| `src`, `href` and `poster` | `<script src="dist/app.js">`, `img.src = "dist/a.png"` |
| Any entry of a `srcset` | `<img srcset="small.png 1x, dist/big.png 2x">` |
| `data`, in a tag | `<object data="dist/index.html">` |
| A refresh | `<meta http-equiv="refresh" content="0; url=dist/index.html">` |
| A style's address | `url(dist/a.png)` |
| A module's path | `from "./dist/a"`, `import "./dist/a"`, `import("./dist/a")`, `require("./dist/a")` |
| A Markdown link | `[site](dist/index.html)`, `[site](<dist/my page.html>)` |
| A definition at the start of a line, in Markdown | `[site]: dist/index.html`, `[site]: <dist/my page.html>` |

In a tag, an attribute may have blanks around its sign, and its value may be in quotes, bare, or in
quotes and braces, as in JSX's `src={"dist/a.png"}`. A refresh may leave out `url=`, and a module's
path may follow a comment. Any link is tried as it's written, and with three kinds of escape undone:
those like `%20`, those like `&amp;`, and a backslash before a space or a sign. A backslash may also
stand for a slash, and `a/../b` may mean `b`.

A symbolic link or a whole path that ends outside the heap may be from the team's laptop. It's taken
to mean the longest *tail* of its path that's in a folder above it, and a link never stands for
itself. So if ann/demo/dist is a link to /Users/ann/hack/dist, it keeps ann/dist.

### Only some teams
`plan` and `strip` take `--team NAME`, as many times as you like. NAME is the exact name of a team's
folder, directly in the heap, with or without slashes at its end. Only those teams are stripped,
reported and counted, each once and in the usual order. If a NAME isn't a team's, the run changes
nothing, says `no team is called NAME` for the first such one, and exits with 2.

The rest of the heap is still read, so another team's demo or link keeps a named team's folder. The
other teams' generated folders all stay, so their links count too. That can keep a folder which a
strip of the whole heap would remove, until you name both teams or the other one has been stripped.

### Interrupted runs
A strip renames a folder to .declutter-… before it erases it, and from then on it's a *leftover*.
Meanwhile an empty file with that name, its *ticket*, is at the top of the heap. If the strip is
interrupted, the next one clears both. A leftover needs its ticket in place of the first three
conditions above, and lost times hold no team for it.

## Limits
All but the last two groups of these can lose a folder that should stay, with no warning.

- **A hand edit isn't seen** in these cases, unless it breaks one of pip's records. npm's records
  can't show an edit.
  - An older file was moved in, outside a package. One that was moved into a cargo target/debug, or
    into a venv's bin or share, is lost for good.
  - A file was removed or renamed, a link was added, or a mode was changed.
  - The edit came within the grace, had its time put back, or touched every file of a dist at once.
  - The tool ran again later, and the file isn't in one of the recipe's `packages`. With the
    samples, that's an edit to a venv's bin/activate or to pip's own scripts, or any under yarn,
    pnpm or cargo.
- **A copied team escapes the hold for lost times** if its copy took over five minutes, if any one
  file kept an older time, or if it gains six files of its own, or as many as it had. The files in
  .git count as its own, so one `git pull` can lift the hold.
- **A folder can go though it can't be rebuilt,** since nothing is rebuilt to compare with.
  - A Vite dist goes if public/ is gone, or if src has only junk such as a .DS_Store. It may have
    had the only copy of a file.
  - model.v2.py's compiled copy goes though that source is lost, if there's a model.py.
  - The cargo sample only needs a src/main.rs, a src/lib.rs or a .rs file under src/bin, and a
    nested crate's will do. Any other lost source, or a lost `path` dependency, isn't noticed.
  - Without `records`, as under yarn and pnpm, nothing notices a package that was never listed, one
    whose tarball is gone, or a link such as `npm link` makes.
  - With them, pinned versions aren't compared, so `plot==1.0` names plot even if 2.0 is installed.
    Nothing asks whether a package can still be downloaded, or whether a link leads anywhere.
- **A demo list can be misread.**
  - DEMO.txt.txt is no list. A line that starts with a web address is skipped whole, even if it's
    `http://localhost:8000/web/dist/` or has a path after it.
  - A wrong line holds nobody if its list is inside a generated folder. Nor does one with no leading
    slash that climbs out of the heap or goes through a laptop's link, if some tail of it is there.
- **Some paths in a demo's files keep nothing,** so the team should list those folders in DEMO.txt.
  - The path is put together, as in `"di" + "st"` or `apps/*/dist`.
  - It starts from a home or a server, as in `~/hack/web/dist`, `$HOME/hack/web/dist` or
    `http://localhost:8000/web/dist/`.
  - It's only implied, as by `npm run preview` or a package's name in `require("pad")`. Nor do
    `node server` and Python's `import server` lead to server.js or server.py.
  - It starts from a folder that another file chose, as after `cd web && node ../server.js`.
  - It's in curly quotes, follows `%~DP0` in capitals, or has an accent in Windows-1252.
  - It has a space, and no quotes or escape of its own, as in YAML's `root: my app/dist` or
    `docker run -v "$PWD/my app/dist:/srv"`.
  - It's in a .map file, even one that's listed.
- **Some links in a page keep nothing.**
  - Outside a demo, only the forms in the table count. So a path keeps nothing in prose, in a shell
    script, in an import map, in a setting such as `const src = "dist"` or in a call such as
    `express.static`. Nor does a package's name or `src="C:\Users\ann\hack\web\dist\a.js"`, and
    `<base href>` is ignored.
  - An address on localhost keeps nothing, even as `file://localhost/…`.
  - A script's `img.src` starts from the script, where a browser starts from the page.
  - A page behind a linked folder doesn't go back up that link outside a demo. In one, it doesn't go
    back up an earlier link too, a script's path doesn't go back up any, and a path with a leading
    slash may not be tried from the link's folder.
- **A link or a demo's path can be misread or misled.**
  - Quotes that are written as entities aren't undone, as in `url(&quot;web/dist/a.png&quot;)`. Nor
    are `\u` escapes, as in `"caf\u00e9/dist"`.
  - A module's path with no extension keeps nothing if it's a whole path or goes through a laptop's
    link, as in `require("/Users/ann/hack/web/dist/app")`.
  - A laptop's path can be taken for the wrong folder, even another team's, and the right one lost.
  - A name that matches several others only by case, accents or blanks is taken for any one of them.
    A link to WEB/dist may keep Web/dist and lose web/dist.
- **Something unreadable outside a demo only holds its own team,** so that a lost+found doesn't stop
  the whole strip. If it's a page that links into another team's folder, or hides a demo list that
  names one, that folder is removed.
- **Some folders are kept needlessly.**
  - A team is held for lost times if it installed its packages as it began, and then changed few
    files.
  - `-r` in requirements.txt isn't followed, and Cargo.toml isn't read for a main file's name.
  - Any demo.txt in a package keeps its node_modules.
  - A \_\_pycache\_\_ stays if its project has only an empty \_\_init\_\_.py, or for a source with a
    dot in its name, such as gunicorn.conf.py. The report then blames a file that was never lost.
- **Some heaps are very slow to plan, or take much memory.**
  - A demo's table can take minutes if it names thousands of folders in one column and paths inside
    them in another, as in `p7,images/p7_0.png`. Twice the folders take four times as long.
  - A demo's file is read again for each folder that has a symbolic link to it. One large dataset
    that 200 teams link to can take minutes.
  - `--team` searches all the other teams' packages, so it can be far slower than the whole heap.
  - A demo list, a lock, a package.json, a RECORD and a requirements.txt are each held whole. So is
    each tag of a page, which runs to the page's end if it's left open.

## Speed
A demo's text files and a venv's libraries are read a piece at a time. To repeat a measurement, run
its script in an empty folder, with the built program's whole path in `PROGRAM`. These are from a
shared machine with four cores, so take the times as rough.

| Script | What it plans | Time | Memory |
|-|-|-|-|
| `PACKAGES=100 test/large.py` | 200 teams with 400,000 files | 16 s | 44 MB |
| `MEGABYTES=1000 test/dataset.py` | A demo with 1 GB of rows | 32 s | 14 MB |
| `MODULES=200000 test/library.py` | A venv with a 1 GB library and 200,000 small files | 3 to 6 s | 191 MB |
