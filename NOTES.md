# Notes

## Rules that must always hold
1. A folder is never removed on the strength of its name alone.
2. A generated folder stays if the files needed to rebuild it are missing.
3. Anything that a team listed as its demo survives, along with the targets of its links.
4. A folder stays if it shows a later hand edit, or if something that stays links into it, in any
   form that README.md lists.
5. Nothing of a team's changes but the folders that were judged safe, and a plan changes nothing.
6. However a run ends, each folder is whole or gone, and the next strip of its team finishes the job.
7. The savings count only space that's really given back.
8. Files that are added to a team later never lift its hold for lost times, within the counts that
   README.md gives. But a file that keeps an older time can lift it.
9. A folder with `records` never goes unless its records were understood and account for every
   package in it. With pip's, it has to have a package.
10. Records only ever keep more. Whatever stays without them stays with them.
11. Checking records changes nothing, and reads nothing outside that team's folder.
12. With `--team`, nothing of any other team's is changed.
13. A run with a name that isn't a team's changes nothing.

## Other rules
- A hand edit is told by a file's modification time, set against those of the files that the tool
  wrote. Nothing is rebuilt to compare with, so an edit isn't seen if its time was put back, or if
  the tool ran again later and the recipe has nothing but its stamps to go by. Only pip's records
  show an edit whatever its time.
- The files that are needed to rebuild a folder are those that its recipe lists, and with npm's
  records, the tarballs that its lock names. Without `records`, the program reads no manifest, so it
  can't tell that a package was installed by hand and never listed.
- Nothing is removed from inside a folder that has a generated name, even one that stays. Nor does
  anything in there count as a marker or a needed file.
- A marker, a stamp or a needed file has to be a regular file, and not a link.
- If several recipes find their marker and their stamp for one folder, it has to satisfy them all.
- Only the `records` of those recipes count. If several have pip's, a file is only exempt if it's
  scratch to them all. A folder that an interrupted run left isn't checked again.
- `"records": null` is refused, like any other value.
- The first offender is the first by the name or path that its message gives. The check stops there,
  so a file that it hasn't come to holds nobody, even if it can't be read.
- A record is never read through a link. A lock, a package.json or a RECORD that's missing or isn't
  a regular file makes no sense, and such a requirements.txt names nothing. Anything that's called
  npm-shrinkwrap.json is the lock.
- In npm's JSON, the last of a repeated key counts, and a null `version` is none. An entry that
  isn't an object lists nothing.
- A tarball outside the folder is named as the lock spells it. Its path has to be relative and in the
  right case, and may only pass through the team's own folders and the top of the heap.
- A pip package's NAME ends at the last hyphen of its folder's name. A RECORD is strict CSV, whose
  rows end in LF or CR LF, and a whole path in it is taken to be outside the folder. Anything that
  isn't a folder counts as a file, and only a regular one can match a hash.
- In requirements.txt, letters are those of ASCII, and `file:` counts in any case.
- A venv is only said to have no records of pip's once it has passed rules 4 to 7. So a stray file
  is named first, and a requirements.txt that can't be read holds its team all the same.
- A folder stays if it has a .git or .hg in it, a write-protected folder, or a part on another disk,
  or if its newest stamp is dated more than a day ahead.
- For lost times, only regular files count, and a team's own are those outside every folder with a
  generated name. A team whose files are all within five minutes is on hold even if it has none of
  its own. Lost times put no team on hold for a folder that an interrupted run left.
- Anything that can't be read puts its team on hold. It holds every team if it's at the top of the
  heap, or is a demo list, a part of a demo or on the way of a demo's path. If it's on the way of
  one path in a file, the file's other paths still count, and so does the part of that path that
  comes before it. A demo list that's a link to no file only holds its own team.
- A DEMO.txt may be spelled in any case, and may be at the top of the heap. One inside a generated
  folder protects what it lists.
- A carriage return alone ends a line in a demo list, in requirements.txt and in Markdown, and ends
  a `//` comment before a module's path.
- A line of a demo list may have backslashes, and a leading slash first means the list's own folder.
- For a line with a leading slash, a whole path into the heap has to start with the heap's real
  path. The line may go through a laptop's link, if the tail that's found has all the rest of it.
- A name in a link or a demo list may be in the wrong case, have its accents composed another way or
  have blanks at its ends, if nothing has the exact name.
- `src=`, `srcset=`, `href=` and `poster=` count anywhere in a page, and as the end of a longer name
  such as `data-src`. With a blank before the sign, they count in a tag, or after a dot if the value
  is quoted. `data` and a refresh's `content` count in any tag.
- Links count across teams, and from the top of the heap. A link at the top isn't a team.
- In a page or a demo's file, a path with a leading slash is tried from each folder above the file,
  and also as a whole path, as is one after `file://`. One such as //a.example/b is on the web.
- Of a laptop path's tails, the longest counts, in the nearest folder that has it. One that leads
  the link back to itself, even by way of other links, is passed over. Links outside the heap aren't
  followed.
- A page's links start from where it really is, and from each symbolic link to it. It's a page if
  either has a page's name.
- In a demo's .html, .htm or .css file, a word's `..` goes back up a linked folder as a link's does,
  but only from the file's own folder. The file or a symbolic link to it may have that name. Each
  link on the way counts whose folder the file is still inside, so both do if one leads to another.
  A file that's inside such a link hands it on to the files in there that it names.
- A symbolic link to a folder that only holds a generated one doesn't keep it, except in a demo.
- In a demo, a link may leave out .html, .htm, .js, .mjs, .cjs, .jsx, .ts, .tsx or .json, and a link
  to a folder leads to its index file with any of those.
- "The same team" for a demo's file is the one whose folder it's in, whoever listed it. A file at
  the top of the heap has none, so its paths may start from any folder that it names.
- A demo's file names a folder if one of its paths ends there, and not if one only passes through.
- A package's name isn't looked for among the packages, but in a demo it's a word like any other. So
  `import "web"` names a folder called web, if there's one where the file's paths start.
- A demo's source maps aren't searched. Nor is a binary file, in a demo or outside one. That's one
  with a zero character in its first 1,024 bytes. A page, a demo's file or a demo list may be in
  UTF-16, if it starts with a byte order mark.
- A team whose files or their modes change between the plan and its turn is left alone, and the run
  exits with 1. Links are only traced once, so another team's change in that time isn't noticed.
- A folder is renamed to .declutter-… before it's erased, and an empty file with that name, its
  ticket, is at the top of the heap meanwhile. A later strip clears both. With no ticket, it stays.
  While anything in the heap can't be read, a ticket stays even if its folder seems to be gone.
- Sizes are disk blocks. A file with hard links counts for the removal that takes its last name.
- With `--team ann`, a link from one of bob's generated folders keeps a folder of ann's, even if a
  strip of the whole heap would remove both. That's rule 4, since bob's folder stays.
- With `--team`, a file that has a hard link in another team frees nothing, since that name stays.
- With `--team`, a folder that an interrupted run left in another team stays, and so does its
  ticket. A ticket whose folder is gone is no team's, and any strip clears it.
- `--team` takes the next argument for its name, even if that starts with a dash. A name that isn't
  a team's is reported as it was typed, with any slashes.
- A strip refuses to run beside another strip or a plan of the same heap.
