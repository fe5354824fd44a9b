# Notes

## Open questions about the spec
None.

## Rules that must always hold
README.md gives the limits on these, and a few more are under "Other rules".

1. The published results are what I'd get by processing the finished file from scratch.
2. Nothing is published from an abandoned upload.
3. I see all of one file's results or all of another's, never a mix or a part, even after a crash.
   Each product has exactly one file, which is its own result or its failure, and never last week's
   forecast.
4. Finished work isn't done again because an upload restarted with its section unchanged, another
   product failed or I changed `--ending`. Publishing the same results again costs the next upload
   none of its work.
5. What a failed or interrupted command printed is never taken for a result, and a failure never
   keeps its product from being tried again.
6. Nothing is published with more failures than I allowed, or with no result. So a file with no
   sales never takes my forecasts away.
7. The sales file is only read, and nothing that's in it can name a file outside the output folder.
8. A file that any of my watchers saw being written under the final name isn't published until I
   release it in its own folder, however often the watcher is restarted.
9. A complete upload is published if the watcher sees it renamed into place, whatever was held
   before.
10. I can see from the start which files the watcher follows. After I edit one, its old results are
    never published as new.
11. No watcher spoils another's results, whatever I do to the output folder's path.

## Other rules
These are the ones that neither SPEC.md nor README.md gives.

### Reading the file
- Rows end in LF or CR LF, and any other CR is ordinary text. A file whose rows all end in CR alone
  is refused.
- Blank lines after the header are skipped, and the last row needs no line ending.
- Products are compared byte for byte, without their quotes. If two columns have the name, the first
  counts.
- A quote in the middle of a cell is ordinary text. A stray one in the header has the file refused
  too. A closing quote isn't a stray one if all that follows it is a CR and the file's end.
- A byte-order mark at the file's start is passed on with the header, but isn't part of its first
  cell.

### Early work
- A section looks complete when a whole row of another product follows it, so the last one waits for
  the final file.
- A product is started early at most three times in one reading of an upload.
- An early run goes on through a restart of the upload or late rows. It's stopped when a final file
  doesn't have its section, unless that file is a repeat.
- A zero byte in an upload is taken for a part that hasn't arrived, and early work stops there.
- A rewrite far back in an upload is looked for at 32 MiB a second, so it may be found only by the
  final check.
- Of several uploads, the one that changed last is followed, from its start. None is followed while
  a final file is being worked on, even if that's the last one, after a restart or to retry its
  failures.
- An upload that hasn't changed since the last final file arrived is a leftover, and isn't followed
  until it changes. A repeat doesn't count as arriving. A new watcher dates a repeat by its last
  write or `touch`.
- A link that has an upload's name and leads out of the folder prevents all early work.

### The final file
- Once the watcher is running, a final file that's open for writing waits until it's closed. It's
  held only if it's written to.
- A change to the final file, even a `touch`, has it taken up again, whatever had come of it. So
  does a change to the command's files, unless the file has been published. Each product that has no
  result yet then has all its tries again.
- If the final name is a symbolic link, renaming it or making it again counts as such a change. The
  file is dated by the link's target.
- A final file is a **repeat** if it has just the sections that are published, in any order, and the
  command hasn't changed, whichever products fail and whatever their files are called. It's
  published again or refused, and counts for `--once`. Either way it stops no command and removes no
  result, and early work then goes on from where it was.
- Publishing new results removes the finished results that they don't use, if those are older than
  the final file's rename or last change. Newer ones may be the next upload's, so they wait for the
  next file.

### Holds
- A new file that has the old one's inode number and another size is taken for a write, if it came
  between two looks and no rename or removal was reported.
- Each final name has its own hold, so a watcher of another file with the same OUT neither obeys it
  nor ends it. A name is the same if its folder has the same real path, or is the same folder under
  a new one. A link to a held name is held too, but releasing the link doesn't release that name.
- A held file's own folder is the one with its device, inode and time of creation. So on a disk that
  keeps no such times, a stand-in that has that folder's inode number is taken for it.
- If a hold or its end can't be saved, the watcher says so, acts on it all the same and keeps
  trying.

### The command
- A word finds a file if it or its option's value leads to a regular file, or to a program on PATH.
  So does a word that's part of such a name, if that's a whole argument or its option's value. The
  list and the warnings come only at the start.
- A word follows `>` if only `|` or `&`, then blanks, then opening quotes come between. So the words
  in `>| log.sql` and `> "log.sql"` don't count, and those in `>(./model)` and `'>' model.sql` do.
- A `touch` or chmod of one of the command's files stops the runs under way, and keeps finished
  ones. But a program among the arguments that can be run and not read is known by its identity,
  size and times, so there it has everything run again.
- A command mustn't write to one of its own files, as `tee -a log.sql` does, since that looks like
  an edit. If it does so for only some products, each result that's kept starts the count toward a
  pause again, and it may be restarted without end.
- A change to the command's files while no command runs doesn't count toward a pause, or lengthen
  one. A file that needs no command is published or refused during a pause. A new watcher counts
  from nothing.
- A command fails if it leaves a process running for 3 s. When it's stopped it gets SIGTERM, and
  SIGKILL 3 s later.
- A time limit isn't enforced while the watcher is held up, as when nobody reads its log or it's
  copying a repeat's results. A run that ends by itself in that time is judged by how it ended.
- A command's standard error is logged even while it's being stopped. The unprintable bytes there
  are control characters other than a tab, and bytes that aren't UTF-8.

### Names
- In a result's name, unsafe bytes are written as `%2F`. A very long one is cut, and gets a hash.
  With an ending of over 10 characters it's cut further, just enough to fit in 255 bytes.
- The word after `--ending` is the ending even if it starts with a dash, as `-forecast.csv` does.
- The names stay until the next publication, so a new ending renames nothing while the final file is
  missing, held or refused.
- If OUT's disk ignores case, two names that differ only in case end the watcher with 1, and the
  earlier results stay. That includes the product `manifest` with `--ending ''`.

### Folders and disks
- On a disk that can't swap two folders, such as NFS, OUT/published is missing for a moment during a
  publication. If the watcher ends just then, the next one puts the earlier results back.
- An error on OUT's disk while keeping or publishing results ends the watcher with 1, and so does a
  final file that can't be read, or the loss of its folder.
- A path leads to the same folder if that has the same device and inode. While the path of the final
  file's folder leads nowhere, as when a link is removed and made again, the watcher waits.
- A watcher looks at OUT's path about once a second, and just before it publishes. Until it notices,
  it works in the folder that it took, wherever that is. A folder that's emptied is still its own,
  so a second watcher on this machine is refused.
- No symbolic link inside OUT is followed.
