# Notes

## Open questions
- **Should a list of parts be read in more ways?** Only the separators in README.md count. So "85.1a, b, and c.jpg" lists a and b, and "85.1A AND B.JPG", "85.1a - c.jpg" and "85.1b, a.jpg" are of their first part alone, and go with it. The alternative is to refuse a job that would rename such a name.
- **Should a lookup also refuse if its answer is another spelling of a known number?** Only the number that's asked for is compared. If 85.1 became 85.2, and 85.2b.jpg arrived afterward, then a lookup of 85.1B still prints 85.2B, with its note.

## Rules that must always hold
1. No file is ever overwritten or lost.
2. A swap that's resumed, or asked for again, never swaps back, whichever folder of the collection is named.
3. An interrupted job can be finished or reversed, unless the table has a later job. Afterward every file has its new name, or every file has its old one.
4. Parts follow their parent, unless a correction says otherwise.
5. Two objects never end up with one number.
6. A former number and a date lead to exactly the object that held that number then. A lookup refuses, and names no object, if its folder lies inside a collection or has one inside it, or if the table has a job that the history lacks.
7. No file is renamed while the table shows a job that the history lacks.
8. A name that lists parts never goes with only some of them.
9. A job never ends in silence with one of its files hidden in a folder that's searched.

## Other rules
- A number is dotted, with letters for parts, as in 1985.12.3a or X984.7, and starts a file's name. A name that starts with a dotted date, such as 2019.12.05, reads as one too.
- For the day on which a number changed hands, a lookup gives the last object to hold it that day, and names any earlier ones on standard error.
- There's no catalog apart from the files, so an object is known only from a file or a correction, and nothing says when it was acquired or left the museum. If a number that a job left vacant is used again outside a job, a lookup for a date in between says that it can't tell.
- A folder that's named after a number keeps its name, with a warning, and a file stays in its folder. A folder's name doesn't hold up a correction, so an object can become 85.2 beside a folder of that name, with no warning.
- Only the number at the start of a name changes. Hidden folders and lost+found aren't searched, and any other folder that can't be read stops the command.
- A final .7z, .3ds, .3dm, .3fr, .3g2, .3gp or .3mf is an extension, and not a step of the number.
- A name that lists parts moves if those parts keep their letters under one parent. Otherwise the job is refused until someone renames the file. A correction can't name such a list.
- A job is refused if a new name would be taken, would be over 255 bytes, or would read as another number.
- A lettered part has no parts, so an object with parts becomes one only if each of its parts is corrected too.
- A number stays taken while it or one of its parts has a file, or was numbered by a job. But a set with no files of its own may give its number to one of its parts. An object without files counts as a set, so it may give its number to one that was joined to it.
- A set outlasts the promotion of all its parts. A file that arrives with its number afterward is of the old set, and is the answer for earlier dates.
- Numbers keep their spelling. A job is refused if a correction's number differs from a known one only by leading zeros or capitals, unless it corrects that spelling. A parent's spelling doesn't hold up a correction, so an object can become 85.02b beside 85.2a.
- A symbolic link is renamed like a file, and what it points to isn't changed. A link to a file that will be renamed gets a warning.
- A file in a cycle waits in its own folder as .renumber-INODE. A job is refused if that name is taken for any of its files.
- A job keeps the date that it began with, however late it's finished. Today is the machine's local date, and a future date is refused.
- While a job is unfinished, lookups and other jobs are refused. A file that arrives meanwhile keeps its name, and finishing the job warns if the corrections would have changed it.
- `--repeat` also allows the rows of jobs before the one that it names. A new job is refused if it names one that hasn't been finished yet.
- Only equal rows are repeats. After 85.1 and 85.2 are swapped, a sheet that swaps 85.1a and 85.2a sends those parts back without `--repeat`.
- A finished job can't be reversed, so a mistake is mended by a new job. A reversed job leaves no rows in the table.
- A lookup of a set names the parts that have left it. If nothing is left of the set, it prints each part's present number. A part that nothing records is taken to have followed its parent, with a note. But the lookup refuses, and names the other spelling, if the files or the history have a number that differs from it only by capitals or leading zeros. A spelling that a job corrected, in the number or in its parent, is still traced.
- A set with no files of its own is known from its parts until a job numbers it. So it isn't the answer for a date on which they were all elsewhere.
- If an object has given its number to a part, and none of its parts can be traced back to the date, a lookup names that job and no object.
- The table is written again from the history at each job. If someone has changed or added to its rows, other than by a row for a later job, jobs are refused until it's moved aside.
- Only the table at the top of the folder is read. One in a subfolder counts for nothing.
- A line of the table is a row for a job if it has a whole number in the job column and an object number in another, however a spreadsheet has saved it as text. Jobs are told apart by their numbers alone. A table that can't be read stops the command, except that `status` still shows an unfinished job.
- A folder counts as a collection if it has a .renumber.json, even one whose only job was reversed.
- In the folders above the one that's given, the program only looks for a history, and changes and locks nothing. It passes over one that it may not look in, or may not reach from the root.
- Runs on one folder wait for each other. Runs on a folder and its subfolder don't, so if neither has a history yet, two jobs that begin at the same moment may both be saved. Both folders are then refused.
