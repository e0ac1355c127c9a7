# Reviews

## 2027-01-09, at 6df9b11

Three bugs, all seen on the program that `stet build` makes. None loses or overwrites a file.

### What I tried
- 1,500 random histories of swaps, joins and promotions, with each number looked up between the jobs and for the whole year, and compared with where the files really went. No lookup missed the object that had the number, and no year hid a day's known object.
- About 2,500 jobs that were killed at a rename and then finished or reversed, some after further kills. They had nested folders and hard links, and in half of them a file or folder was removed, moved, replaced or added meanwhile. Nothing was lost, swapped back or left hidden in silence.
- Four runs of one swap at once; a history that's cut short, empty or restored from a backup; a collection and a table reached through links; the table given as the sheet.
- Sheets with odd quotes, separators and encodings; names with accents, newlines, invalid UTF-8 and 255 bytes; folders 600 deep; malformed dates; time zones.
- Up to 50,000 files and 1,000 jobs.

### Bugs
**1. An accented word straight after a number is cut in two, and its file goes to another object.**
- Input: the files `85.1.jpg`, `85.1d.jpg` and `85.1détail.jpg` (UTF-8, with é as one character), and the correction `85.1d,85.9`.
- Right: only `85.1d.jpg` is renamed, or the job is refused. `85.1détail.jpg` isn't a photograph of part d. `85.1detail.jpg` isn't read as one, and by README.md nor is `85.1a-détail.jpg`.
- Seen: `apply` exits with 0 and no warning, and `85.1détail.jpg` is now `85.9étail.jpg`. Likewise `85.1c,85.8` turns `85.1côté.jpg` into `85.8ôté.jpg`. With just `85.1détail.jpg` and `85.1,85.2`, the table gets a row for a part 85.1d that never existed.

**2. Leading zeros aren't noticed after a letter prefix, so two objects can get one number.**
- Input: the files `L01.5.jpg` and `85.1.jpg`, and the correction `85.1,L1.5`.
- Right: a refusal. NOTES.md says "A job is refused if a correction's number differs from a known one only by leading zeros or capitals", and allows a prefix, as in X984.7. Without the L, the same job is refused: "01.5 and 1.5 differ only in spelling".
- Seen: `apply` exits with 0 and no warning, and leaves two objects as `L01.5.jpg` and `L1.5.jpg`. And with `L01.5.jpg`, `L1.5 back.jpg` and the correction `L1.5,85.9`, the second file is renamed and the first is left behind in silence.

**3. Looking up a large accession by a year or a month takes minutes.**
- Input: `1985.12 deed.pdf`, and `1985.12.1.jpg` to `1985.12.25000.jpg`. Apply 250 jobs, one a day from 2024-01-02, each of which moves the next 100 objects from `1985.12.K` to `1986.1.K`. Then run `lookup FOLDER 1985.12 2024`.
- Right: an answer in seconds. For `2023` or `2024-01-01` it takes 2 s to print the same number and as many notes.
- Seen: 329 s for `2024`, and 98 s for `2024-01`, with no sign of progress. With 5,000 objects and 20 rows a job, those take 61 s and 25 s, against 0.5 s for a day.
- Even a single object slows with the square of the number of jobs. After 250, 500 and 1,000 jobs of 50 rows, a year in which one job moved it took 1 s, 5 s and 18 s.

### For the owner to decide
README.md or NOTES.md allows each of these, but each could mislead someone. All exit with 0 unless it says otherwise.

- **A new set is taken for an old one.** Promote 85.1a and 85.1b in June 2020, and join two other objects as 85.1a and 85.1b in September. `lookup 85.1 2019` prints the two old parts, and `2020` is refused. Once the new set's photograph `85.1.jpg` is added, both print `85.1`, with notes on the old parts. Should a set end when its last part leaves?
- **A year can prefer the later of two parts.** With `85.1.jpg` and `85.2b.jpg`, swap 85.1 and 85.2 on 2024-12-20. `lookup 85.1b 2024-06` prints `85.2b`, but `2024` prints `85.1b`, which had the number for 12 days. The other is only in a note. Should that be refused, as two known objects are?
- **On the day of a job, a lookup prints the last holder,** and the earlier one is only in a note. A year or a month refuses in the same position.
- **Dates in names are renumbered.** `2019.12,2019.14` turns `2019.12.31 inventory.pdf` into `2019.14.31 inventory.pdf`, with no warning. With `--folders` it renames `2019.12.05 shoot` too.
- **Some lists go with their first part alone,** with no warning. `85.1.3,85.8` turns `85.1.3-5.jpg` into `85.8-5.jpg`. `85.1a,85.9` turns `85.1a-ff.jpg` into `85.9-ff.jpg`, and `85.1a-85.1c.jpg` into `85.9-85.1c.jpg`.
- **Some files miss a swap in silence.** If `masters` in the collection is a symbolic link to a folder elsewhere, `masters/85.1.tif` keeps its name, which is now the other object's. So does a Mac's `._85.1.jpg`. Should a linked folder get a warning?
- **Without `--folders`, an object known only by its folder doesn't keep its number.** `85.1,85.2` goes through beside `85.2 Bowl/IMG.jpg`, with no warning.
- **A swap can be undone without `--repeat`.** After 85.1 and 85.2 are swapped, a sheet that swaps 85.1a and 85.2a sends those parts back. So does `reverse`, on a history that was backed up during the latest job. In a copy with neither the history nor the table, the same sheet swaps back, and lookups are wrong.
- **A different job with the same number isn't noticed.** Back up the history during job 1, a swap, and reverse it. Apply `85.3,85.9` as a new job 1, restore the backup, and run `finish`. It swaps the files, then exits with 3 and advises moving the table aside, which is the only record of 85.3's change.
- **`reverse` doesn't warn of a file that arrived under a new number,** such as `85.9 new.jpg` during `85.1,85.9`.

One line of NOTES.md says too much: "a job that's dated the 1st leaves its month with one answer". After `85.3,85.7` on 2024-06-01 and `85.4,85.3` on 2024-06-15, `lookup 85.3 2024-06` refuses and names both, though the first only had the number on the morning of the 1st. Refusing is the safe answer.

## 2027-01-09, second review, at 5c316b6

One new bug, in lookups. No file was lost or overwritten. The first of the owner's questions matters more than the bug, since a swap swaps back. The code hasn't changed since the review above, and I didn't try its findings again.

### What I tried
- 2,000 random histories with sets inside sets, a third of them with folders, and 330,000 lookups. I looked for wrong answers and needless refusals too. Each object with its own file got exactly its present number, each set's answer led to all of its parts, and the table had every file's change.
- About 2,600 jobs with an error, a kill or Ctrl-C at one system call, and then `finish` or `reverse`. A third ran as on NFS, without the rename that refuses a taken name. Each ended with all the old names or all the new ones, or named what was left.
- An unfinished job that's restored from a backup; a job that renames the working directory; closed and full outputs; few file descriptors; a sheet from a pipe; odd options.
- Every byte in the names of files and folders, and file times from 1902 to 2400, across a kill. Everyday names of sidecars, backups and parts.
- One job of 400,000 files and 200,000 folders on a memory disk (19 s, 1 GB), and lookups among 25,000 sets (up to 6 s).

### Bugs
**1. A renumbered set is lost to earlier dates once its last part leaves, and its year is refused as two objects.**
- Input: the files `85.1a.jpg` and `85.1b.jpg`. Apply `85.1b,85.9` on 2020-06-10, `85.1,85.2` on 2021-06-10, and `85.2a,85.8` on 2022-06-10. Then look up 85.1 for `2020-06-09`, `2020-06-11` and `2020`.
- Right: `85.2` each time, with notes on the parts that left. Only one set ever had 85.1, and the table says that it became 85.2. By README.md a day leads to the known object, which includes one that a job numbered, and by NOTES.md "a set outlasts the promotion of all its parts". That's the answer if the set is renumbered before either part leaves.
- Seen: `2020-06-11` prints `85.2`. But `2020-06-09` prints `85.9` and `85.8`, exits with 0, and never mentions 85.2. `2020` exits with 1: "85.1 may mean more than one object in 2020".
- It's the same if 85.2 is still in use, because another object joined it as 85.2c before job 3. It also happens to an accession with no file of its own.

### For the owner to decide
README.md or NOTES.md allows or warns of each of these. All exit with 0 and no warning, unless it says otherwise.

- **Restored folders can swap back.** Make `85.1/IMG.jpg` and then `85.2/IMG.jpg`, swap them with `--folders`, and kill the job after its last rename. Back up with `tar --sort=name`, delete the two folders, and restore them. On ext4 they got each other's inodes in all six tries. `finish` then swaps them back and reports success, so the table and the lookups are wrong. README.md says to recover before restoring, "since copies have other inodes", but it also advises `finish` for a backup that was made during a job. The job did stop when the folders held numbered files, and when the whole collection was restored. Should a folder need more than its inode?
- **A checksum or a backup goes to another object.** Only a final `.3fr`, `.3dm` or `.7z`, or one before `.xmp`, is an extension. So `85.1.3,85.8` leaves `85.1.3fr` alone, but turns `85.1.3fr.md5` into `85.8fr.md5`, and `85.1.3dmbak` into `85.8dmbak`. `85.1.7,85.9` turns the archive `85.1.7z.001` into `85.9z.001`.
- **A name with two numbers is half swapped.** Swapping 85.1 and 85.2 turns `85.1 and 85.2.jpg` into `85.2 and 85.2.jpg`.
- **A promoted part leaves some photographs behind.** `85.1b,85.9` renames `85.1b.jpg`, but not `85.1.b.jpg`, `85.1 b.jpg` or `85.1bdetail.jpg`.
- **A set that gains a part, and later loses its first, counts as two.** With `85.1a.jpg` and `85.2.jpg`, apply `85.2,85.1b` in 2020 and `85.1a,85.9` in 2021. The set has been 85.1 throughout, but `lookup 85.1 2019` prints `85.9`, with a note, and `2020` is refused.
- **The table doesn't show a part that was kept back.** After `85.1,85.2` and `85.1b,85.1b` it has no row for 85.1b, so someone who traces it by hand would expect 85.2b.
- **`finish` doesn't warn of a file that arrived under a new number.** If another object's `85.9 vase.jpg` arrives during `85.1,85.9`, two objects end up as 85.9. The same file would have refused the job.
- **A link through a renamed link changes its object.** If `85.1` and `85.2` are links to folders, swapping them without `--folders` makes `cover.jpg -> 85.1/front.jpg` show the other object.
- **Only the top `lost+found` is passed over.** A second disk at `masters` has its own, which only root may read, so even a lookup stops with exit code 2. I saw that by injecting the error. A file server's `#recycle` and `#snapshot` are searched too, and the plan renames what's in them.
- **`plan` into a pager holds up `apply`.** While a long plan waits to be read, `apply` in another window waits too, with no message.
