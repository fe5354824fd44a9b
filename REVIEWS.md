# Reviews

## 2027-01-09, of edd5540
I tried the built program on a real disk:
- 26 odd product names under five endings, with a failure among them, and odd file names, arguments
  and option values.
- Commands that hang, stop themselves, flood their output, leave processes or hit a file size limit.
- Links as the file, its folder and OUT, the same content twice, and the watcher as its own command.
- 400 random uploads with restarts, rewrites, late rows, failures, kills and new endings. Each
  publication matched a run from scratch.
- A 2 GB upload (399 of 400 results reused), 20,000 products (26 s), and 10 million rows that aren't
  grouped (9 s).

I found nothing wrong with `--ending`. I didn't try a power cut, a shared disk or a second user.

Below, OLD is `product,units` and the rows `bed,1`, `sofa,2` and `desk,3`. NEW has `bed,10`,
`sofa,200` and `desk,30`. The options are `--file in/sales.csv --out out`, and "rule" means one in
NOTES.md.

### Bug 1: an edited script's old forecasts are published as new
**Input.** OLD is in place, and `my model.sh` is `echo v1`. Run with
`--once sh -c 'sh "my model.sh"'`. Change the script to `echo v2`, and run the same again.

**Right answer.** Each result is `v2`, by rules 1 and 9. The argument names a script with a listed
ending, by its path from the working folder, just as README.md's `-c 'Rscript model.R'` does.

**What it did.** It logged `published 3 results: 3 reused, 0 run` and exited with 0, and each result
was `v1`. When the edit came while a watcher ran, and the next file changed only sofa, it published
a mix: `v2` for sofa and `v1` for the others. There's no warning.

These commands keep their old results too, after an edit to the script, program or model.jar:
- `sh -c 'sh "Demand Models/model.sh" | cat'`, and the same with `"R&D/model.sh"` or `"model(1).sh"`
- `sh -c 'sh my\ model.sh'`
- `sh -c '"./my models/forecast" | cat'`
- `java -cp model.jar:lib.jar Model`, though `java -cp model.jar Model` is run again
- ``sh -c 'echo `./forecast`'`` and ``sh -c 'echo `sh model.sh`'``, though `$(sh model.sh)` is run
  again

### Bug 2: after OUT is removed or moved, two watchers share it and publish garbled results
**Input.** ./forecast sleeps for 1 s, and then prints the sum of the units. Start a watcher, and let
it publish OLD. To start afresh, run `rm -rf out` or `mv out out.old`, and start a second watcher
with the same options, forgetting that the first still runs. After 2.5 s, rename NEW into place.

**Right answer.** bed.out is the one line `10`, by rule 1. Or else a watcher stops before any harm
is done, as the second does, with `another headstart is using out`, if OUT is left alone.

**What it did.** Both ran. bed.out was published with two lines, `10` and `10`, and the log said
`published 3 results: 0 reused, 3 run`. The other watcher exited with 1, over a missing file in
out/scratch. The garbled results last: with both watchers gone, `--once` reused them and exited with
0. All three tries left such results, though in one both watchers exited, and only the later run
published them. When one watcher's runs were slower than the other's, the published files had an
unfinished run's output in them, against rule 5.

### Bug 3: setting only a complete file's modification time holds it
**Input.** A watcher has published OLD. Write NEW to in/sales.csv.part, and then run
`mv in/sales.csv.part in/sales.csv; touch -m -d '1 hour ago' in/sales.csv`, as an uploader might to
keep the source's date.

**Right answer.** NEW is published, by rule 8. No byte was written under the final name, and
NOTES.md counts a `touch` as a change to a final file and not as a write.

**What it did.** It said that the name is held, since the file "is being written in place". OLD's
results stayed, and after a restart `--once` went on waiting. A plain `touch` doesn't do this.

### For the owner to decide
README.md or NOTES.md names each of these gaps. I tried each, and each could hurt.
1. **A live copy that Linux doesn't report is published half sent if it pauses.** I pointed the
   final name at week2.csv, as a link, and the copy to that stalled for 3 s after `sofa,2` of
   `sofa,200`. sofa's result became 2, and desk's was removed. The name was held when the copy went
   on, but the wrong results stayed. README.md mentions only a copy that "dies before the next
   look". A hard link to a stalled copy was also published, once its writer died.
2. **A script that a shell line names through `~` or a variable isn't followed.** After an edit,
   `sh -c 'sh ~/model.sh'` and `sh -c 'sh $PWD/model.sh'` reuse every old result, with no warning.
   So does a command whose variable has a new value. Should the watcher list the files that it
   follows when it starts?
3. **README.md's way to get mended results can cost the next upload its finished work.** I edited
   the command, let NEW's bed and sofa finish early with it, and renamed OLD away and back. Both
   were run again when NEW arrived, though neither their sections nor the command had changed.
   NOTES.md allows this, but rule 4 doesn't, and README.md says to do it "when it suits you".
4. **A cut-off file replaces good results** if its uploader renames it, or if a watcher is started
   after the folder's link was repointed. Both are recorded as limits. Each time, sofa's result
   became 2 and desk's was removed, and nothing in that publication's log showed it.

## 2027-01-09, second review, of 4817125
The code is as it was, so bugs 1 to 3 above are still open. I looked elsewhere, and tried:
- Every Unicode character but NUL in product names (25,275 products), a 4.5 GB section and result,
  and a folder with 100,000 other files.
- Scripts named through links, `..` and odd bytes, a working folder that's replaced, and what a
  command inherits. Starts under `nohup`, with closed streams and with SIGCHLD ignored.
- A copy that goes on writing after an upload is renamed over it, a pipe or a folder under the
  watched names, folders that are moved, and the same name in a subfolder.
- 257 runs that each had a system call fail, or were killed at one, by `strace`. Disk errors and
  kills left all the old results or all the new. A forced error in reading a command's output pipe
  did publish an empty result. I know of no way for that to happen unforced, so I don't count it.

I didn't try a power cut, a shared disk, a real mount or a second user. OLD, NEW and the options are
as above, and ./forecast prints the sum of the units.

### Bug 4: an empty stand-in for the folder ends a hold, and the half-sent file is published
**Input.** A watcher has published OLD. A copy of NEW straight to in/sales.csv dies after `sofa,2`
of `sofa,200`, and the watcher says that the name is held. Stop it, and run
`mv in week1; mkdir in`. Start a watcher and stop it again. Then run `rmdir in; mv week1 in`, and
`--once ./forecast`. (A watcher that starts before the upload's disk is mounted would see such an
empty folder too.)

**Right answer.** The name is still held and OLD's results stay, by rules 2 and 7. Nobody renamed,
removed or released the file, and none of the limits on those rules covers this. README.md does let
a hold end when "nothing has that name", but the held file had its name in its own folder all along.

**What it did.** The second watcher dropped the hold without a word. The last one published the
cut-off file and exited with 0: sofa's result became 2, and desk's was removed. It's the same if the
folder isn't moved back and the last watcher has `--file week1/sales.csv`, though that one obeys the
hold if no watcher has run on the new folder.

### Bug 5: renaming away and back does nothing if the final name is a link
**Input.** OLD is in/week1.csv, and in/sales.csv is a symbolic link to it. A watcher with
`--allow-failures 1` publishes it while sofa fails. sofa then stops failing. Run
`mv in/sales.csv in/x; sleep 2; mv in/x in/sales.csv`.

**Right answer.** sofa is run again, and sofa.out replaces sofa.err, as it does for a plain file.
README.md and NOTES.md both give this as a way to try the failures again, and both allow a link.

**What it did.** It ran nothing and logged nothing, and sofa.err stayed. README.md's way to get the
mended results fails too: after an edit to the command's script, the old script's results stayed,
even when the link was removed and made again. `touch in/sales.csv` works around it.

### For the owner to decide
These follow from README.md or NOTES.md, and go on from the four above. I tried each.

5. **A stray quote swallows other products' rows if an inch mark comes later.** With the header
   `product,units,note` and the rows `bed,1,"king`, `sofa,2,`, `desk,3,36" wide` and `sofa,4,`, the
   first three rows all went to bed. sofa got only its last row, desk got no file, and the exit code
   was 0, with no warning. Should text after the closing quote of a cell that spans lines have the
   file refused?
6. **A watcher that's held up makes good runs fail `--time-limit`.** With a limit of 3 s and the log
   unread for 8 s, a run that takes 1 s and prints 590 KB was published as sofa.err, with `the
   command ran over its time limit`. Suspending the watcher for 7 s had a whole file refused. A run
   that printed only 30 KB got through that. NOTES.md says that the limit isn't enforced meanwhile,
   but the time still counts against a run that's waiting for the watcher to take its output.
7. **Each publication undoes a `chmod` of the results.** After `chmod 750 out/published` and
   `chmod 640` on its files, the next ones were 755 and 644. The sections of a sales file with mode
   600 were also copied to OUT/scratch with 644. README.md doesn't say how to keep either private.
8. **Two live uploads starve early work.** With `--partial '.sales.csv.*'`, a 386 MB upload and a
   tiny one grew by turns. The watcher began reading from the start 51 times in 20 s, and finished 6
   of the 19 complete sections. With the large one alone, it finished all 19 within about 5 s.
9. **A new folder can inherit a removed folder's hold.** I held w1/sales.csv, removed w1, and made
   w2, which ext4 gave the same inode. `--once` called the complete w2/sales.csv held, and waited.
