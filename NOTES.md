# Notes

## Open questions
- **What should a lookup print for a year or a month in which the number changed hands?** The ticket speaks of "the object that had" it, but after a swap on 2024-06-10, two objects had 85.2 in 2024. Printing either could break rule 6, so the lookup refuses, and names both and the job. The alternative is to do as for the day of a job: print the last holder, and name the earlier ones on standard error. A catalogue from that March would then lead to the wrong object, with exit code 0.

## Rules that must always hold
1. No file is ever overwritten or lost.
2. A swap that's resumed, or asked for again, never swaps back, whichever folder of the collection is named. That holds even after its files or folders were restored from a backup, within the limit in README.md.
3. An interrupted job can be finished or reversed, unless the table has a later job. Afterward every file and folder has its new name, or every one has its old name.
4. Parts follow their parent, unless a correction says otherwise.
5. Two objects never end up with one number.
6. A former number and a date lead to exactly the object that held that number then. So a year or a month never leads to just one of the known objects that its days lead to. A lookup refuses, and names no object, if its folder lies inside a collection or has one inside it, or if the table has a job that the history lacks.
7. No file is renamed while the table shows a job that the history lacks.
8. A name that lists parts never goes with only some of them.
9. A job never ends in silence with one of its files or folders hidden in a folder that's searched.
10. Every file and folder ends a job in the very folder in which it began, whatever that's now called. No folder is merged or replaced.
11. A job never passes in silence over a later number that its corrections change.
12. A job that's already in the history keeps its rows and its renames.

## Other rules
- A number is dotted, with letters for parts, as in 1985.12.3a or X984.7, and starts a file's name. A name that starts with a dotted date, such as 2019.12.05, reads as one too.
- For the day on which a number changed hands, a lookup gives the last object to hold it that day, and names any earlier ones on standard error.
- A lookup by a year or a month goes by the answers for its days, up to today. If they lead to one object, that's the answer, even if the number was vacant on the other days. If they lead to several, it refuses, and names them in order, with the jobs that affected the number. An object that may have taken a vacant number by then counts, and so does one that has since given its number to a part. If they lead to none, the last day gives the reason.
- In a year or a month, an object that only had the number earlier on a job's day is named in a note, and doesn't hold up the answer. So a job that's dated the 1st leaves its month with one answer. A part that nothing records gets a note too, and only counts if no day leads to a known object.
- For a year or a month, a set's answer names each part that it had on any of those days and that has left. Two days' sets that have nothing left are taken for one if either had all of the other's parts.
- There's no catalog apart from the files, so an object is known only from a file or a correction, and nothing says when it was acquired or left the museum. If a number that a job left vacant is used again outside a job, a lookup for a date in between says that it can't tell.
- In a job without folders, a folder that's named after a number keeps its name, with a warning. Its name doesn't hold up a correction, so an object can become 85.2 beside a folder of that name, with no warning.
- In a job with folders, each searched folder below the top counts as a file under all of these rules, and takes along all that's in it. It's taken to be of the object that has its number now.
- A job has folders if it was begun with `--folders`, or after a job with folders had finished. From then on lookups count folders too. A reversed job doesn't count, and nor does an `apply --folders` that only finishes a job without them, or finds its corrections already made.
- A job with folders warns of each stray, by its new path. That's a numbered file or folder whose nearest numbered folder will be neither its object's nor that of a set it's within, where the job changes the name of either. It also warns of each symbolic link whose written target passes through a name that the corrections change, wherever that leads.
- A name that lists parts is no stray in the folder of one of those parts, so "85.1a-b.jpg" gets no warning in the folder "85.1a".
- A folder is recognized by its inode and its creation time, whatever is in it. If it's missing, so is all that the job would rename in it, even if another folder has its name and those files. A job is refused if two folders that it would rename side by side have one inode, as two mounted disks can.
- A name gets one warning for all of its later numbers, with each changed part of a list, even if no object is known to have them. If the corrections leave no room for one, the warning says so. A later number counts only in the corrections' own spelling, and may begin straight after a combining accent. A job gives these warnings after its last rename, in whichever run finishes it, and stays unfinished if they can't be written.
- Hidden folders and lost+found aren't searched, and any other folder that can't be read stops the command.
- A final .7z, .3ds, .3dm, .3fr, .3g2, .3gp or .3mf is an extension, and not a step of the number.
- A name that lists parts moves if those parts keep their letters under one parent. Otherwise the job is refused until someone renames the file. A correction can't name such a list.
- A list has only the separators in README.md. So "85.1A AND B.JPG", "85.1a - c.jpg" and "85.1b, a.jpg" are of their first part alone, and go with it.
- A job is refused if a new name would be taken, would be over 255 bytes, or would read as another number. So 85.1 can't become 85.9a while it has a file such as 85.1détail.jpg, since 85.9adétail.jpg is of 85.9.
- A lettered part has no parts, so an object with parts becomes one only if each of its parts is corrected too.
- A number stays taken while it or one of its parts has a file, or was numbered by a job. But a set with no files of its own may give its number to one of its parts. Its folders then stay with the number, and they hold up the job unless a known part gets that very number. An object without files counts as a set, so it may give its number to one that was joined to it.
- A set outlasts the promotion of all its parts. A file that arrives with its number afterward is of the old set, and is the answer for earlier dates.
- Numbers keep their spelling. A job is refused if a correction's number differs from a known one only by leading zeros or capitals, unless it corrects that spelling. Zeros after a letter prefix count, as in L01.5, here and in lookups. A parent's spelling doesn't hold up a correction, so an object can become 85.02b beside 85.2a.
- A symbolic link is renamed like a file, and what it points to isn't changed. A link to a file that will be renamed gets a warning.
- A file or a folder in a cycle waits in its own folder as .renumber-INODE. A job is refused if that name is taken for any of them. A folder with such a name is still inside its collection, so a command can't be run on it.
- A file that was deleted and written again during a job is missing, and not edited, even if it has the same inode. So is one whose creation time was recorded and can no longer be read.
- A job keeps the date that it began with, however late it's finished. Today is the machine's local date, and a future date is refused.
- While a job is unfinished, lookups and other jobs are refused. A file that arrives meanwhile keeps its name, and finishing the job warns if the corrections would have changed it.
- `--repeat` also allows the rows of jobs before the one that it names. A new job is refused if it names one that hasn't been finished yet.
- Only equal rows are repeats. After 85.1 and 85.2 are swapped, a sheet that swaps 85.1a and 85.2a sends those parts back without `--repeat`.
- A finished job can't be reversed, so a mistake is mended by a new job. A reversed job leaves no rows in the table.
- A lookup of a set names the parts that have left it. If nothing is left of the set, it prints each part's present number. A part that nothing records is taken to have followed its parent, with a note. But the lookup refuses, and names the other spelling, if the files or the history have a number that differs from it only by capitals or leading zeros. A spelling that a job corrected, in the number or in its parent, is still traced.
- A lookup compares spellings only of the number that's asked for. If 85.1 became 85.2, and 85.2b.jpg arrived afterward, then a lookup of 85.1B prints 85.2B, with its note.
- A set with no files of its own is known from its parts until a job numbers it. It's then the answer for each earlier date on which it had one of the parts that it had when that job began, even after they have all left. If that job left the set's number as it was, a part that turns up later is taken for one of them. So it isn't the answer for a date on which they were all elsewhere.
- If an object has given its number to a part, and none of its parts can be traced back to the date, a lookup names that job and no object.
- The table is written again from the history at each job. If someone has changed or added to its rows, other than by a row for a later job, jobs are refused until it's moved aside.
- Only the table at the top of the folder is read. One in a subfolder counts for nothing.
- A line of the table is a row for a job if it has a whole number in the job column and an object number in another, however a spreadsheet has saved it as text. Jobs are told apart by their numbers alone. A table that can't be read stops the command, except that `status` still shows an unfinished job.
- A folder counts as a collection if it has a .renumber.json, even one whose only job was reversed.
- In the folders above the one that's given, the program only looks for a history, and changes and locks nothing. It passes over one that it may not look in, or may not reach from the root.
- Runs on one folder wait for each other. Runs on a folder and its subfolder don't, so if neither has a history yet, two jobs that begin at the same moment may both be saved. Both folders are then refused.
