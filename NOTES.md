# Notes

## Rules that must always hold
1. A folder is never removed on the strength of its name alone.
2. A generated folder stays if the files needed to rebuild it are missing. Those are the files that
   its recipe lists, and with npm's records, the tarballs that its lock names.
3. Anything that a team listed as its demo survives, along with the targets of its links.
4. A folder stays if it shows a later hand edit, or if something that stays links into it, in any
   form that README.md lists.
5. Nothing of a team's changes but the folders that were judged safe, and with `--team`, nothing of
   any other team's does. A plan changes nothing, and nor does a check of records or a run with a
   name that isn't a team's.
6. However a run ends, each folder is whole or gone, and the next strip of its team finishes the
   job.
7. The savings count only space that's really given back.
8. Files that are added to a team later never lift its hold for lost times, within the counts that
   README.md gives. But a file that keeps an older time can lift it.
9. A folder with `records` never goes unless its records were understood and account for every
   package in it. With pip's, it has to have a package.
10. Records only ever keep more, and checking them reads nothing outside that team's folder.

## Other rules
### Projects and holds
- Nothing is removed from inside a folder that has a generated name, even one that stays. Nor does
  anything in there count as a marker or a needed file.
- A marker, a stamp or a needed file has to be a regular file. Only those count for hand edits and
  lost times, too.
- For lost times, a team's own files are those outside every folder with a generated name. A team
  whose files are all within five minutes is on hold even if it has none of its own.
- Something unreadable holds every team if it's at the top of the heap, or on the way of a demo's
  path. A demo list that's a link to no file only holds its own team.
- If one of a file's paths meets something unreadable, the part before that still counts, and so do
  the file's other paths.

### Records
- `"records": null` is refused, like any value but `"npm"` and `"pip"`.
- If several of a folder's recipes have pip's records, a file is only exempt if it's scratch to all.
- The first offender is the first by the name or path that its message gives. The check stops there,
  so a file that it hasn't come to holds nobody, even if it can't be read.
- A record is never read through a link. A lock, a package.json or a RECORD that's missing or isn't
  a regular file makes no sense, and such a requirements.txt names nothing. Anything that's called
  npm-shrinkwrap.json is the lock.
- In npm's JSON, the last of a repeated key counts, and a null `version` is none. An entry that
  isn't an object lists nothing.
- A tarball outside the folder is named as the lock spells it. Its path has to be relative and in
  the right case, and may only pass through the team's own folders and the top of the heap.
- A pip package's NAME ends at the last hyphen of its folder's name. A RECORD is strict CSV, whose
  rows end in LF or CR LF, and a whole path in it is taken to be outside the folder. Anything that
  isn't a folder counts as a file, and only a regular one can match a hash.
- In requirements.txt, letters are those of ASCII, and `file:` counts in any case. If it can't be
  read, it holds its team even for a venv with no package.

### Reading files
- A page, a demo's file or a demo list may be in UTF-16, if it starts with a byte order mark.
- A binary file isn't searched. That's one with a zero character in its first 1,024 bytes.
- A carriage return alone ends a line in a demo list, in requirements.txt and in Markdown, and ends
  a `//` comment before a module's path.
- `src=`, `srcset=`, `href=` and `poster=` count anywhere in a page, and as the end of a longer name
  such as `data-src`. With a blank before the sign, they count in a tag, or after a dot if the value
  is quoted. `data` and a refresh's `content` count in any tag.

### Where paths lead
- Links count across teams, and from the top of the heap. A link at the top isn't a team.
- A name in a link or a demo list may be in the wrong case, have its accents composed another way or
  have blanks at its ends, if nothing has the exact name.
- In a page or a demo's file, a path with a leading slash is tried from each folder above the file,
  and also as a whole path, as is one after `file://`. One such as //a.example/b is on the web.
- A laptop path's tail is taken from the nearest folder that has it. One that leads the link back to
  itself by way of other links is passed over too. Links outside the heap aren't followed.
- A page's links start from where it really is, and from each symbolic link to it. It's a page if
  either has a page's name.
- A symbolic link to a folder that only holds a generated one doesn't keep it, except in a demo.

### Demos
- A DEMO.txt may be spelled in any case, and may be at the top of the heap. One inside a generated
  folder protects what it lists.
- A line of a demo list may have backslashes, and a leading slash first means the list's own folder.
  As a whole path, it has to start with the heap's real path. It may go through a laptop's link, if
  the tail that's found has all the rest of it.
- A demo's link may leave out .html, .htm, .js, .mjs, .cjs, .jsx, .ts, .tsx or .json, and a link to
  a folder leads to its index file with any of those.
- A demo's file names a folder if one of its paths ends there, and not if one only passes through. A
  package's name is a word like any other, so `import "web"` can name a folder called web.
- "The same team" for a demo's file is the one whose folder it's in, whoever listed it. A file at
  the top of the heap has none, so its paths may start from any folder that it names.
- In a demo's .html, .htm or .css file, a word's `..` goes back up a linked folder as a link's does,
  but only from the file's own folder. The file or a symbolic link to it may have that name. Each
  link on the way counts whose folder the file is still inside, so both do if one leads to another.
  A file that's inside such a link hands it on to the files in there that it names.

### Runs
- A strip refuses to run beside another strip or a plan of the same heap.
- A team whose files or their modes change between the plan and its turn is left alone, and the run
  exits with 1. Links are only traced once, so another team's change in that time isn't noticed.
- A leftover with no ticket stays. With `--team`, so does another team's, along with its ticket. Any
  strip clears a ticket whose folder is gone, unless something in the heap can't be read.
- Sizes are disk blocks. A file with hard links counts for the removal that takes its last name, so
  with `--team` it frees nothing if another team has one.
- `--team` takes the next argument for its name, even if that starts with a dash. A name that isn't
  a team's is reported as it was typed, with any slashes.
