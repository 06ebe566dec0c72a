# Notes

## Open questions
- **Is a copy a new file?** Taken as yes, even if it replaces a file of the same name and bytes, since
  that is also what unpacking an archive again looks like. So copying does buy time. The report
  counts such copies as a sweep.
- **Does a warning follow a rename?** Taken as yes, or a weekly rename would put off removal for ever.
  So data can go under a name that no list has shown, if it was listed under its old one.
- **What is a dataset?** Taken as a folder at a set depth below the scratch folder, with all below it.
  One small file that really changes keeps the whole of it, as SPEC.md demands.

## Rules that must always hold
1. Renaming or touching my file never makes it younger.
2. My file's age never starts before it was first seen, whatever dates it carries, and starts again
   when its contents change.
3. My dataset stays while any file in it hasn't expired, or any part of it can't be examined.
4. Nothing of mine goes until it has been on a written warning list for the full notice period.
5. Only what was judged is removed: nothing that has arrived or changed since, and nothing outside
   the scratch folder.
6. A crash or a damaged record never makes anything go early.
