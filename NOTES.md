# Notes

## Open questions about the spec
None.

## Rules that must always hold
1. The published results are what I'd get by processing the finished file from scratch.
2. Nothing is published from an abandoned upload.
3. I see all of one file's results or all of another's, never a mix or a part, even after a crash.
4. A section that comes through a restarted upload unchanged isn't forecast again.
5. What a failed or interrupted command printed is never taken for a result.
6. The sales file is only read, and nothing that's in it can name a file outside the output folder.
7. A file that any of my watchers saw being written under the final name isn't published until I
   release it, however often the watcher is restarted.
8. A complete upload is published if the watcher sees it renamed into place, whatever was held
   before.
9. After I edit a program or script that the watcher follows, its old results are never published
   as new.
10. A file with no sales never takes my forecasts away.
11. Publishing the same results again costs the next upload none of its work.
12. Each product of a published file has exactly one file: its own result or its failure. I never
    get last week's forecast, or a failed run's output, in its place, even after a crash.
13. Nothing is published with more failures than I allowed, or with no result.
14. A failure never costs another product its finished result, or keeps the failed product from
    being tried again.
15. Changing `--ending` never reruns a finished result.
16. I can see from the start which files' edits the watcher will notice.
17. No watcher spoils another's results, whatever I do to the output folder's path.
18. Only what happens in a held file's own folder releases it.

## Limits on those rules
- The rename is the only sign of a finished upload, so a cut-off file that its uploader renames is
  trusted, as with `rsync --partial`.
- A rename that the system doesn't report doesn't end a hold, since it looks just like a removal and
  then a copy that died. That's one made by another machine, or lost when the system's queue
  overflows. Renaming away and back releases the name.
- After lost reports, a new file under a name that isn't held is trusted, with a warning. So a copy
  that died just then is published.
- The watcher follows the scripts and programs that README.md describes. Anything else needs
  `--depends`. Only a word with a script's ending is warned of, and any `--depends` lets it through.
- Two stray quotes that make valid CSV can't be noticed, and the rows between them become one cell.
- A new folder may inherit a removed one's hold, by its path or its inode number. So may each later
  one, since nothing shows that the held folder won't come back.
- On a disk that keeps no times of creation, a stand-in that has the held folder's inode number is
  taken for it.
- A watcher that's started after its folder was switched trusts the file there, as it would any copy
  that no watcher saw. So an automatic restart may publish a copy that died in the new folder.
- A command that writes to its own file for only some products may never be paused, since each
  result that's kept starts the count again. It's then restarted without end, and each message names
  the file.
- A time limit isn't enforced while the watcher is held up, as when nobody reads its log or it's
  copying a repeat's results. A run that ends by itself in that time is judged by how it ended. One
  with much output has to wait for the watcher, and so may miss its limit.
- Setting only the modification time, as `touch -m` does, is reported as a write, so it holds the
  name.
- Renaming away and back after an edit may cost the next upload its finished results. A restart
  keeps them.
- A publication resets the results' permissions. Those of the output folder last.
- Two live uploads slow early work, since each is read from its start whenever it's the latest.
- Mending the command doesn't retry a published file's failures. An edit reruns every product, and I
  choose when that happens.
- If OUT's disk ignores case, two names that differ only in case end the watcher with 1, and the
  earlier results stay. That includes the product `manifest` with `--ending ''`.

## Other rules
- A file is final once it's renamed to the final name. A write under that name holds it.
- The file is CSV with a header. A product's section is the header and all of that product's rows,
  in the file's order, wherever they are in it. The command takes one section on its standard input,
  and what it prints is that product's result.
- A product is given up once `--tries` runs that were started for the final file have failed. Early
  runs don't count, nor do those that were started for an earlier file or cut off by a stop or an
  edit. A further try waits behind every product that's waiting for its first.
- A file is published if at most `--allow-failures` products were given up, and one has a result.
  It's refused if a product's last try couldn't be started or its result couldn't be saved. The
  reasons for earlier tries don't matter.
- A failure is never reused. The published file's failures are tried again at a restart, or when the
  file is renamed away and back, touched or sent again. No upload is followed meanwhile.
- If the final name is a symbolic link, renaming it or making it again counts as a change to the
  final file. The file is still dated by the link's target.
- A change to the final file or the command's files, even a `touch`, gives each product that has no
  result yet all its tries again.
- After an edit to the command and a restart, the last final file is forecast in full before the
  next upload.
- A closed file that already has the final name when the watcher starts, with no hold, is taken as
  final, and is published again.
- Once the watcher is running, a final file that's open for writing waits until it's closed. It's
  held only if it's written to.
- A new file that has the old one's inode number and another size is taken for a write, if it came
  between two looks and no rename or removal was reported.
- Each final name has its own hold, so a watcher of another file with the same OUT neither obeys it
  nor ends it. A name is the same if its folder has the same real path, or is the same folder under
  a new one. A link to a held name is held too, but releasing the link doesn't release that name.
- A release in a folder that has only the held one's path or inode number frees that folder alone.
  A hold is forgotten only by a release in the folder with its device, inode and time of creation.
- If a hold or its end can't be saved, the watcher says so, acts on it all the same and keeps
  trying. It says that the name is held only once that's saved.
- A final file that's removed, replaced or changed before its results are out isn't published.
- A refused file is tried again when it or the command's files change, or the watcher is restarted.
- Blank lines after the header are skipped, and the last row needs no line ending.
- Rows end in LF or CR LF, and any other CR is ordinary text. A file whose rows all end in CR alone
  is refused.
- An empty file, a row with no product, an unclosed quote or a row over `--max-row-bytes` has the
  file refused. That option keeps a stray quote from pulling the rest of the file into memory.
- A stray quote in the header has the file refused too. A closing quote isn't a stray one if all
  that follows it is a CR and the file's end.
- Products are compared byte for byte, without their quotes. If two columns have the name, the first
  counts. A quote in the middle of a cell is ordinary text.
- A byte-order mark at the file's start is passed on with the header, but isn't part of its first
  cell.
- In a result's name, unsafe bytes are written as `%2F`. A very long one is cut, and gets a hash.
  With an ending of over 10 characters it's cut further, just enough to fit in 255 bytes.
- The word after `--ending` is the ending even if it starts with a dash, as `-forecast.csv` does.
- The names are those of the watcher that publishes. They stay until the next publication, so a new
  ending renames nothing while the final file is missing, held or refused.
- A section looks complete when a whole row of another product follows it, so the last one waits for
  the final file.
- A product is started early at most three times in one reading of an upload.
- An early run goes on through a restart or late rows. It's stopped when a final file doesn't have
  its section, unless that file is a repeat. If it fails, it has all its tries with the final file.
- A final file is a repeat if it has just the sections that are published, in any order, and the
  command hasn't changed, whichever products fail and whatever their files are called. It's
  published again or refused, and counts for `--once`. Either way it stops no command and removes no
  result, and early work then goes on from where it was.
- A zero byte in an upload is taken for a part that hasn't arrived, and early work stops there.
- A rewrite far back in an upload is looked for at 32 MiB a second, so it may be found only by the
  final check.
- Of several uploads, the one that changed last is followed. None is followed while a final file is
  being worked on.
- An upload that hasn't changed since the last final file arrived is a leftover, and isn't followed
  until it changes. A repeat doesn't count as arriving. A new watcher dates a repeat by its last
  write or `touch`.
- Publishing new results removes the finished results that they don't use, if those are older than
  the final file's rename or last change. Newer ones may be the next upload's, so they wait for the
  next file.
- A `touch` or chmod of one of the command's files stops the runs under way, and keeps finished
  ones.
- A program among the arguments that can be run but not read is known by its identity, size and
  times, so a `touch` or chmod of it has everything run again.
- A link that has an upload's name and leads out of the folder prevents all early work.
- A word follows `>` if only `|` or `&`, then blanks, then opening quotes come between. So the words
  in `>| log.sql` and `> "log.sql"` don't count, and those in `>(./model)` and `'>' model.sql` do.
- A word finds a file if it or its option's value leads to a regular file, or to a program on PATH.
  So does a word that's part of such a name, if that's a whole argument or its option's value. A
  folder isn't a file. The list and the warnings come only at the start.
- A change to the command's files while no command runs doesn't count toward a pause, or lengthen
  one. A file that needs no command is published or refused during a pause. A new watcher counts
  from nothing.
- A command mustn't write to a file that counts as one of its own, as in `tee -a log.sql`. That
  looks like an edit, so its runs are thrown away.
- A command fails if it runs over `--time-limit`, or leaves a process running for 3 s. When it's
  stopped it gets SIGTERM, and SIGKILL 3 s later.
- What a command writes on standard error is logged in whole lines after its product's name, even
  while it's being stopped. A line over 4,096 bytes is split. Control characters other than a tab,
  and bytes that aren't UTF-8, are escaped.
- On a disk that can't swap two folders, such as NFS, OUT/published is missing for a moment during a
  publication. If the watcher ends just then, the next one puts the earlier results back.
- An error on OUT's disk while keeping or publishing results ends the watcher with 1, and so does a
  final file that can't be read, or the loss of its folder. So does a path that comes to lead to a
  different folder.
- A folder is the same if it has the same device and inode. While the path of the final file's
  folder leads nowhere, as when a link is removed and made again, the watcher waits. If OUT's does,
  it exits.
- A watcher looks at OUT's path about once a second, and just before it publishes. Until it notices,
  it works in the folder that it took, wherever that is. A folder that's emptied is still its own,
  so a second watcher on this machine is refused.
- No symbolic link inside OUT is followed.
