# Notes

## Rules that must always hold
1. No file is ever overwritten or lost, and no folder is merged or replaced.
2. A swap that's resumed, or asked for again, never swaps back, whichever folder of the collection is named. That holds even after its files or folders were restored from a backup, within the limit in README.md.
3. An interrupted job can be finished or reversed, unless the table has a later job. Afterward every file and folder has its new name, or every one has its old name.
4. Parts follow their parent, unless a correction says otherwise.
5. Two objects never end up with one number.
6. A former number and a date lead to exactly the object that held that number then. So a year or a month never leads to just one of the known objects that its days lead to, and a lookup names no object if its folder lies inside a collection or has one inside it.
7. While the table shows a job that the history lacks, no file is renamed and no lookup names an object.
8. A name that lists parts never goes with only some of them.
9. A job never ends in silence with one of its files or folders hidden in a folder that's searched.
10. Every file and folder ends a job in the very folder in which it began, whatever that's now called.
11. A job never passes in silence over a later number that its corrections change.
12. A job that's already in the history keeps its rows and its renames, however its names would be read today.

## Other rules
These are the ones that neither SPEC.md nor README.md gives.

### Names
- A final .7z, .3ds, .3dm, .3fr, .3g2, .3gp or .3mf is an extension, and not a step of the number.
- A name that ends in .xmp, in any capitals, belongs to whatever it would without that ending. So 85.1.3fr.xmp stays with 85.1.3fr, a photograph of 85.1.
- If the letters straight after a number run into a letter outside A to Z, or a combining accent, they're a word and no part.
- In a list of parts, a hyphen or an en dash makes a range. A comma, & or + adds one part, and may have one space on either side or both. " and " and " et ", in small letters, count as a comma. The letters go up the alphabet, and are all small or all capitals. So "85.1A AND B.JPG", "85.1a - c.jpg" and "85.1b, a.jpg" are of their first part alone.
- A letter after one of those separators begins a word, and is no part, if a letter (accented or not), a combining accent, a digit or an apostrophe (straight or curly) follows it. So "85.1a-détail.jpg" and "85.1a et l'anse.jpg" are of part a alone.
- A name that lists parts moves if those parts keep their letters under one parent. A correction can't name such a list.
- A job is refused if a new name would be taken, would be over 255 bytes, or would read as another number. So 85.1 can't become 85.9a while it has a file such as 85.1détail.jpg, since 85.9adétail.jpg is of 85.9.

### Objects and sets
- There's no catalog apart from the files, so an object is known only from a file or a correction, and nothing says when it was acquired or left the museum.
- A number stays taken while it or one of its parts has a file, or was numbered by a job. But a set with no files of its own may give its number to one of its parts. Any folders that it has stay with the number, and hold up the job unless a known part gets that very number. An object without files counts as a set, so it may give its number to one that was joined to it.
- A lettered part has no parts, so an object with parts becomes one only if each of its parts is corrected too.
- A set outlasts the promotion of all its parts. A file that arrives with its number afterward is of the old set, and is the answer for earlier dates.
- A set with no files of its own is known from its parts until a job numbers it. It's then the answer for just those earlier dates on which it had one of the parts that it had when that job began, even after they have all left. If that job left the set's number as it was, a part that turns up later is taken for one of them.

### Spellings
- Numbers keep their spelling. Two are alike if they differ only by capitals or leading zeros, even zeros after a letter prefix, as in L01.5.
- A job is refused if a correction's number is like a known one, unless it corrects that spelling. A parent's spelling doesn't hold up a correction, so an object can become 85.02b beside 85.2a.
- A lookup of a part that nothing records refuses, and names the other spelling, if the files or the history have a number like it. A spelling that a job corrected, in the number or in its parent, is still traced. Only the number that's asked for is compared, so if 85.1 became 85.2, and 85.2b.jpg arrived afterward, a lookup of 85.1B prints 85.2B, with its note.

### Jobs
- A job keeps the date that it began with, however late it's finished. Today is the machine's local date, and a future date is refused.
- A new job is refused if its `--repeat` names one that hasn't been finished yet. Only equal rows are repeats, so after 85.1 and 85.2 are swapped, a sheet that swaps 85.1a and 85.2a sends those parts back without `--repeat`.
- A finished job can't be reversed, so a mistake is mended by a new job. A reversed job leaves no rows in the table.
- While a job is unfinished, lookups and other jobs are refused.
- A file or a folder in a cycle waits in its own folder as .renumber-INODE. A job is refused if that name is taken for any of those that it renames.
- A symbolic link is renamed like a file, and what it points to isn't changed.
- A file that was copied, or deleted and written again, during a job is missing, and not edited, even if it has one of the job's inodes. So is one whose creation time was recorded and can no longer be read.
- Runs on one folder wait for each other. Runs on a folder and its subfolder don't, so if neither has a history yet, two jobs that begin at the same moment may both be saved. Both folders are then refused.

### Folders
- In a job with folders, each searched folder below the top counts as a file under all of these rules, and `status` counts it as one. `plan` prints `folder OLD -> NEW` between its `number` and `file` lines. Both kinds give the whole path before the job and after it, for things whose own name changes.
- In a job without folders, a folder's name doesn't hold up a correction, so an object can become 85.2 beside a folder of that name, with no warning.
- An interrupted job is finished as it began, with or without folders, and `--folders` doesn't make a sheet a new one. So the option only holds for later jobs if a job began with it and was finished.
- A folder is recognized by its inode and its creation time, whatever was added or edited in it. If one of a job's folders is missing, so is all that the job would rename in it, even if another folder has its name and those files.
- A job is refused if two folders that it would rename side by side have one inode, as two mounted disks can.

### Warnings
- Strays and later numbers are named by their paths after the job.
- A stray is a numbered file or folder whose nearest numbered folder will be neither its object's nor that of a set it's within, where the job changes the name of either. A name that lists parts is no stray in the folder of one of those parts.
- Any job warns of a symbolic link to a file that will be renamed. A link's target is judged as it's written, wherever that leads.
- A later number begins after any character other than a letter, a digit or a dot, even a combining accent, and is read as at the start of a name. It counts only in the corrections' own spelling. So "Report 85.1b.pdf" counts when 85.1b follows its parent, but "Report 185.1.pdf", "Report 85.10.pdf" and "No.85.1.pdf" don't mention 85.1.
- Each searched name that isn't hidden gets one warning for all of its later numbers, with each changed part of a list, even if no object is known to have them. If the corrections leave no room for one, the warning says so. A job gives these warnings after its last rename, in whichever run finishes it, and stays unfinished if they can't be written.
- A file that arrives during a job keeps its name, and finishing the job warns if the corrections would have changed it.

### Lookups
- For the day on which a number changed hands, a lookup gives the last object to hold it that day, and names any earlier ones on standard error.
- If a number that a job left vacant is used again outside a job, a lookup for a date in between says that it can't tell.
- A lookup of a set names the parts that have left it, and for a year or a month, those that it had on any of the days. If nothing is left of the set, it prints each part's present number. Two days' sets that have nothing left are taken for one if either had all of the other's parts.
- A part that nothing records is taken to have followed its parent, with a note.
- If an object has given its number to a part, and none of its parts can be traced back to the date, a lookup names that job and no object.
- A year has four digits, and a month two. The present year and month run up to today, and one that hasn't begun is refused.
- In a year or a month, an object that may have taken a vacant number counts among those that the days lead to, and so does one that has since given its number to a part. One that only had the number earlier on a job's day doesn't count, and is named in a note. So is a part that nothing records, if another day leads to a known object. If the days lead to no object, the last one gives the reason.

### The collection and its table
- A folder counts as a collection if it has a .renumber.json, even one whose only job was reversed.
- A searched folder that can't be read stops the command. In the folders above the one that's given, the program only looks for a history, and changes and locks nothing. It passes over one that it may not look in, or may not reach from the root.
- The table is written again from the history at each job. If someone has changed or added to its rows, other than by a row for a later job, jobs are refused until it's moved aside.
- A line of the table is a row for a job if it has a whole number in the job column and an object number in another, however a spreadsheet has saved it as text. A table that can't be read stops the command, except that `status` still shows an unfinished job.
