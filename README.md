# declutter

Finds the projects in a heap of submissions, and removes the build output and downloaded packages
that the evidence says can be made again. It runs on Linux. Each folder at the top of the heap is
one team's submission.

    stet build -o tmp/declutter
    tmp/declutter plan  heap --recipes recipes.json    # report, and change nothing
    tmp/declutter strip heap --recipes recipes.json    # remove, and report
    tmp/declutter strip heap --recipes recipes.json --team ann --team bob/    # only those teams

A report looks like this:

    ann: would free 26.4 MB in 1 folder, with doubts about 5.1 MB in 2 folders
      remove  api/.venv         26.4 MB  pip
      keep    engine/target      5.0 MB  the demo in ann/DEMO.txt needs it
      keep    web/node_modules  20.5 kB  pad/index.js may have been edited by hand

    Total for 1 team: would free 26.4 MB in 1 folder, with doubts about 5.1 MB in 2 folders

The exit code is 0 if the run finished, doubts or not, 1 if a removal failed or the report was lost,
and 2 if it couldn't start. If a strip is interrupted, run it again.

Hand edits are told by modification times, so **copy the heap in a way that keeps them**, such as
`cp -a`, `rsync -a` or tar. A team whose files seem to have lost their times is put on hold, and
nothing of its is removed. `--trust-times` lifts that hold, at the risk of losing an edit.

To tell, take the five minutes (300 seconds, inclusive) from the team's oldest file. Its own files
are those outside generated folders, and demo lists never count. It's on hold if both are true:
- A folder that its recipes would let go has a file from those minutes.
- At most five of its own files are later, and they're fewer than its own files from those minutes.

Times can't settle this, so the rule has limits. **A copied team can still lose an edit** if it
gains six files of its own, or as many as it had, if its copy took over five minutes, or if any one
file kept an older time. And a team that installed its packages as it began, and then changed few
files, is held needlessly.

A demo's text files are searched to their ends, a piece at a time, and only the words that name
something in the heap are held. A plan for a demo with 1 GB of rows took 13 MB and 12 seconds. But a
demo list is held whole, and so is each tag of a page, which runs to the page's end if it's left
open.

## Only some teams
`plan` and `strip` take `--team NAME`, as many times as you like. NAME is the exact name of a team's
folder, directly in the heap, with or without slashes at its end. Only those teams are stripped,
reported and counted, each once and in the usual order. If a NAME isn't a team's, the run changes
nothing, says `no team is called NAME` for the first such one, and exits with 2.

The usual rules decide what goes, so the rest of the heap is still read. Another team's demo or link
keeps a named team's folder, and a demo that can't be read holds every team. The other teams'
generated folders all stay, so their links count too. That can keep a folder which a strip of the
whole heap would remove, until you name both teams or the other one has been stripped. It also
takes longer: among 200 teams with 400,000 files, a plan took 13 seconds for one team and 7 for all.

## Recipes
[recipes.json](recipes.json) has samples for npm, yarn, pnpm, Vite, cargo, pip and Python. A recipe
has a `name`, the `markers` (any one of which makes a folder a project), and a list that the project
`generates`. Each item of that list has these fields, of which the first three are required:

| Field | Meaning |
|-|-|
| `folder` | The generated folder's name, directly inside the project. |
| `needs` | The project's files that rebuild it. Each pattern has to match one that isn't empty. |
| `stamps` | The files in it that the tool writes last. One has to be there, and a file that's newer than all of them is a hand edit. |
| `packages` | Subfolders that are unpacked in one go. A file that's newer than its package's oldest is a hand edit, even if the tool ran again later. |
| `written_at_once` | If true, the same goes for the whole folder. |
| `scratch` | Files whose times don't matter, such as caches. |
| `grace_seconds` | How much newer a file may be without counting as an edit. It's 10 by default. |
| `contains` | All that the tool writes. If it's given, any other file keeps the folder. |
| `source_extension` | With `.py`, a file a.x.pyc in the folder needs a.py in the project. An empty one counts as missing, unless its name before the extension is `__init__`. |
| `records` | `"npm"` or `"pip"`. The folder's packages are checked against that tool's own records. |

Patterns match a whole relative path, and may use `*`, `**`, `?`, `[a-z]` and `{a,b}`.

The cargo sample needs a src/main.rs, a src/lib.rs or a .rs file under src/bin that isn't empty, and
a nested crate's counts. **Any other lost source, or a lost `path` dependency, isn't noticed.** It
doesn't read Cargo.toml, so a crate whose main file has another name keeps its target needlessly.

## Records
The npm and pip samples have `records`. They're checked for a folder that its recipes would let go,
and it stays for the first rule below that it breaks. The report names the first offender in byte
order, ahead of any demo, link or hold. A file that can't be read puts its team on hold.

**npm.** The lock is npm-shrinkwrap.json, or else package-lock.json. A package is anything without a
leading dot in node_modules or in an @scope folder there, and likewise in a package's own
node_modules. Links count, but aren't followed.
1. package.json, the lock and the folder's .package-lock.json are JSON objects, and the last two
   have a `packages` object.
2. Those two list each package, with the same version or none. It's a link just when the lock says.
3. A package that the lock resolves to `file:` leads to a regular file that isn't empty, in the same
   team, outside generated folders and through no link.

**pip.** A package is a NAME-VERSION.dist-info folder in lib/*/site-packages. Scratch files are
exempt from rules 5 and 6, and pip, setuptools and wheel from rules 6 and 7.

4. Each package has a RECORD, with three fields in every row that isn't blank.
5. Every file or link under site-packages is in some RECORD, but for virtualenv's own.
6. Every file that has `sha256=` hashes matches one, whatever its time.
7. A line of requirements.txt names each package that has a REQUESTED file. A line with `file:` in
   it names none. Nor does a path, which is a line with a slash or a backslash straight after its
   first name, such as `mylib/out/mylib.whl`, whether or not the path is there.

A folder that passes those four but has no package stays too, as one from Windows does, with its
Lib/site-packages. The report says `no records of pip's were found in it`.

Records have their limits:
- **npm's records can't show an edit.** Only a file's time can.
- **`-r` isn't followed,** so a venv stays if a package that was asked for is only in another list.
- **Pinned versions aren't compared.** `plot==1.0` names plot, even if 2.0 is installed.
- **Nothing asks whether a package can still be downloaded,** or whether a link leads anywhere.

A file is hashed a piece at a time. A plan for a venv with a 1 GB library and 200,000 small files
took 191 MB and 2.5 seconds. But each lock, package.json, RECORD and requirements.txt is held whole.

## Demos and links
A team lists its demo in a DEMO.txt anywhere in its submission. Each line is a file or a folder,
relative to the list. Blank lines, web addresses and lines that start with `#` are skipped. If a
line names something that isn't there, the team is put on hold. If a list or any of its demo can't
be read, every team is, since a demo may use another team's folders. The report names what to mend.

A line that starts with a slash or a backslash is there only if all of it leads somewhere: from the
list's folder, from one above that in the same team, or as a whole path into the heap. So a laptop's
path such as `/Users/ann/hack/web/dist` puts its team on hold, though its tail still keeps web/dist.
A list inside a generated folder holds nobody.

What's listed survives, with the targets of its symbolic links and the paths that its text files
name, and so on from those. In those files, any word, shell argument or quoted text may be a path,
with or without a full stop after it. A backslash may also stand for a slash, or escape a space or a
sign, and a start such as `$HERE/` or `%~dp0` is dropped. Each is tried as it's written, and without
the whole run of `@`, `-`, `+` and `!` at its start, as in a Makefile's `@./target/release/game`.

A path may start from the file's folder or one above it, or from any folder of the same team that
the same file names, and so on from there, in any order. So `start web\dist\index.html`,
`cd web && npx serve dist` and `path.join(__dirname, "web", "dist")` all keep web/dist. Naming a
folder doesn't make all of it part of the demo, or a starting place for another file's words.

In a demo's .html, .htm and .css files, `..` may also go back up the last symbolic link to a folder
on the way to that file, as it does in a browser. So if web/show is a link to ../pages, then
`../dist/a.js` in web/show/p.html keeps web/dist.

**A path that's put together in any other way isn't seen,** such as `"di" + "st"` or
`web/*/dist`. The team should list that folder in DEMO.txt.

A symbolic link or a whole path that ends outside the heap may be from the team's laptop. It's taken
to mean the longest tail of its path that's in a folder above it, and a link never stands for
itself. So if ann/demo/dist is a link to /Users/ann/hack/dist, it keeps ann/dist. That's a guess:
**a laptop's path can be taken for the wrong folder, even another team's,** and the right one lost.

Outside a demo, a folder stays if anything that stays links into it, by a symbolic link or by a link
in a page. A page is a file that ends in .html, .htm, .svg, .css, .scss, .md, .js, .mjs, .cjs, .jsx,
.ts, .tsx, .vue or .svelte. These forms count, in a demo too:

| Form | Example |
|-|-|
| `src`, `href` and `poster` | `<script src="dist/app.js">`, `img.src = "dist/a.png"` |
| Any entry of a `srcset` | `<img srcset="small.png 1x, dist/big.png 2x">` |
| `data`, in a tag | `<object data="dist/index.html">` |
| A refresh | `<meta http-equiv="refresh" content="0; url=dist/index.html">` |
| A style's address | `url(dist/a.png)` |
| A module's path | `from "./dist/a"`, `import "./dist/a"`, `import("./dist/a")`, `require("./dist/a")` |
| A Markdown link | `[site](dist/index.html)`, `[site](<dist/my page.html>)` |
| A definition at the start of a line, in Markdown | `[site]: dist/index.html`, `[site]: <dist/my page.html>` |

In a tag, an attribute may have blanks around its sign, and its value may be in quotes, bare, or in
quotes and braces, as in JSX's `src={"dist/a.png"}`. A refresh may leave out `url=`, and a module's
path may follow a comment. Any link is tried as it's written, and with its escapes undone, such as
`%20`, `&amp;` and `\(`. A backslash may also stand for a slash, and `a/../b` may mean `b`.

**Outside a demo, no other form counts.** A path in prose, in a shell script, in a setting such as
`const src = "dist"`, or handed to a function such as `express.static`, keeps nothing. Nor does a
package that's imported by its name alone, even in a demo.

## What else can lose a folder
Beside the limits in bold above, a folder that should stay can be removed in these cases:
- **A name that matches several others only loosely,** by case, accents or blanks, is taken for any
  one of them. A link to WEB/dist may keep Web/dist and lose web/dist.
- **A later install hides an edit** that isn't in one of the recipe's `packages`, unless it fails a
  hash in pip's records. With the samples, that's an edit to a venv's bin/activate or to pip's own
  scripts, or any edit under yarn, pnpm or cargo. A file's removal is never seen.
- **Without `records`,** as under yarn and pnpm, a package that was never listed or whose tarball is
  gone isn't noticed. Nor is a link such as `npm link` makes.
- **A nested crate's src** satisfies the cargo sample, for the sake of workspaces. So a crate that
  lost its own src loses its target too, if another crate is inside it.
- **`<base href>` outside a demo** doesn't change where the page's links start.
- **A wrong line with no leading slash,** if it climbs out of the heap or goes through a laptop's
  link, holds nobody as long as some tail of it is there.
- **A .map file** isn't searched, even if it's listed as a demo.
- **Something unreadable outside a demo** only holds its own team, so that a lost+found doesn't stop
  the whole strip. If it's a page that links into another team's folder, or hides a demo list that
  names one, that folder is removed.
- **A page behind a linked folder** doesn't go back up that link outside a demo. In one, it doesn't
  go back up an earlier link too, a script's path doesn't go back up any, and a path with a leading
  slash may not be tried from the link's folder.

## How sure it is
### Proved
A run first walks each team's folder, to list its files. A strip renames each folder before it erases
it, and meanwhile keeps a *ticket* at the top of the heap, which is an empty file with the new name.
A renamed folder that an interrupted strip didn't erase is a *leftover*.

**What's removable,** given the files that the walk found. A folder is removable in the plan if all
of these hold, and only then:
- A recipe's marker is in its project, and that recipe's stamp is in the folder.
- For each such recipe, all that it `needs` is in the project and isn't empty, the folder meets its
  `contains` and `source_extension`, and no stamp is more than a day ahead.
- For each such recipe, its times show no edit. Apart from scratch, no regular file is more than the
  grace later than the newest stamp, or than another file of its own package. With
  `written_at_once`, the whole folder is one package. Outside a package, an older file that was
  moved in passes this.
- It has no .git or .hg in it, and no folder that's write-protected or on another disk.
- It passed the check of each such recipe's `records`.
- No read failed in the walk of its team, or in a check of the team's records.
- Unless you give `--trust-times`, the rule for lost times doesn't hold the team, and the team's
  files aren't all within five minutes. Records have no say in that.
- Its team was named with `--team`, or none was.
- The search for demos and links found no reason to keep it, and put neither its team nor the whole
  heap on hold.

A leftover needs its ticket in place of the first five. Lost times don't hold up a team that would
only lose leftovers.

If all of a team's files were within five minutes, it still counts as copied after it gains up to
five files of its own, and fewer than it had. That leaves out an added file with an older time.

**Records,** given what was parsed from each, and which things were taken for packages:
- npm's pass if the three files were understood and every package meets rule 2, and rule 3 for the
  file that its path was found to lead to, and only then.
- pip's only pass if there's a package, each package's RECORD was understood, and rules 5 to 7 hold
  for those rows and for the names that were read from requirements.txt.
- A check changes nothing, and only reads paths inside the folder's own project. If a read fails,
  none of that team's folders is removable.

**Demos and links.** What the search finds to be needed is proved to stay. **It isn't proved to find
all that a demo or a page needs.** Three jobs are only tested: reading the paths in a file, choosing
which of a demo's paths to follow and from where, and working out where a path or a symbolic link
leads. [REVIEWS.md](REVIEWS.md) has cases where those lose a folder. Given their answers:
- If a path was followed, no folder that it passed through is removable. If it met something that
  couldn't be read, that goes for the part before it.
- Every demo list that the walk found, or that's at the top of the heap, is read, and each of its
  lines is followed. What a line leads to stays, and so does all that's in it, the targets of its
  symbolic links, and so on.
- If reading a list, or a file, a folder or a link on a demo's way fails, the whole heap is on hold.
- A list that's a link to no file puts its team on hold. Unless the list is inside a generated
  folder, so does a line that leads nowhere, or that starts with a slash or a backslash and only
  leads somewhere by a tail. Which folders such a line is tried from is only tested.
- The search for links covers the whole heap, but for the folders that are to be removed. So a folder
  that a link keeps is searched too. The search follows each symbolic link, and each link that it
  reads in a page, from the page's own place and from each symbolic link to the page. Where it can't
  read something, it puts that team on hold.

**What a run changes,** in the whole program:
- It only renames a folder that the plan found removable. It only erases one that it has renamed, or
  a leftover that the plan found removable. All else that it makes or removes has a ticket's name.
- With `--team`, each folder that it renames, and each leftover that it erases, is in a named team.
- It changes nothing and prints no report until it has found a folder at the top of the heap for each
  name that was given to `--team`.
- It only touches a team's folders after a second walk could read all of the team, and gave the same
  fingerprint as the first. That's a hash of the files' names, sizes, modes and times.
- A ticket is safely on the disk before its folder is renamed. It's only removed once that folder is
  erased, or if the plan has no folder with its name.
- Stripping a team erases each of its removable folders, or else returns a failure for it.

The compiler checks that `plan` only reads and takes a lock, and that `strip` has no other way to
change a file. At run time, the program can't reach any file but the recipes and the heap.

### Only tested
The proofs stop at these jobs, and take their answers as given:
- Reading the options and the recipes, matching a pattern, and telling a page, a demo list or a
  leftover by its name.
- Walking the disk, and sorting what's there into sources and generated folders. A team's name is
  taken to be a real one, which isn't empty and has no slash.
- Parsing a lock, a RECORD and requirements.txt, telling what's a package or is exempt, comparing
  the spellings of a name, hashing a file, and working out where a row's or a tarball's path leads.
  Which rule and offender are named, and that pip's check keeps no more than it has to.
- That whatever a demo or a link keeps without records, it keeps with them.
- Reading the lines of a demo list and the links and words of a file, taking paths for one if they
  only differ in names that nothing has, choosing which of a demo's paths to try and from which
  folders, going back up a linked folder, and working out where a path leads. Each of those is taken
  to report a read that fails.
- That the search keeps no more than it has to.
- That a team that has changed gets another fingerprint, that each folder is whole or gone after a
  crash, that the next run finishes, and that two runs don't overlap.
- That a strip goes on to every team that it's for, the savings and the report, and the message and
  exit code for a name that isn't a team's.

Tests kill a strip, cut its power, fail its disk and run two at once, check random trees against a
model of the walk and random symbolic links against a simulated kernel, draw each form of link in
random spellings, encodings and folder names, and check random demos against a model of where their
paths start. They draw the names of laptops' links, the marks before a demo's words, the lines of
requirements.txt and a crate's files, and check a list's lines that start with a slash against the
simulated kernel. They try each way to a page behind a linked folder against what a browser would
load, check npm's packages against a model, and plan projects with random mishaps both with and
without records. They strip some of the teams in heaps with random demos and links between teams,
and check what's left against a model. Scripts measure a large dataset, a 1 GB library and circles
of links. What can't be read is only tested on the simulated disk. The npm, cargo, pip and Python
samples are tested on made-up projects, and the first three were tried by hand on real output. The
yarn, pnpm and Vite ones haven't been tried.
