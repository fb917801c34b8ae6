# Notes

## Open questions
SPEC.md is a brief, so these were decided here. Each errs toward keeping a folder.

- **How does a team list its demo?** In a file named DEMO.txt, with a path on each line.
- **What is a link?** A symbolic link, or a path that a page or a script names, as in
  `<script src="dist/app.js">`. A package that's imported by its name alone isn't one.
- **What shows a later hand edit?** A file's modification time, set against those of the files that
  the tool wrote. Nothing is rebuilt to compare with, so an edit that hides its time isn't seen.
- **Which files are needed to rebuild a folder?** Those that its recipe lists. The program doesn't
  read a manifest, or ask whether a package can still be downloaded.

## Rules that must always hold
1. A folder is never removed on the strength of its name alone.
2. A generated folder stays if the files needed to rebuild it are missing.
3. Anything that a team listed as its demo survives, along with the targets of its links.
4. A folder stays if it shows a later hand edit, or if something that stays links into it.
5. Nothing changes but the folders that the report calls removed, and a plan changes nothing.
6. However a run ends, each folder is whole or gone, and the next run finishes the job.
7. The savings count only space that's really given back.
