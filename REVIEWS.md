# Reviews

## 2027-01-09, of edd5540
I tried the built program on a real disk:
- 26 odd product names under five endings, with a failure among them, and odd file names, arguments
  and option values.
- Commands that hang, stop themselves, flood their output, leave processes or hit a file size limit.
- Links as the file, its folder and OUT, the same content twice, and the watcher as its own command.
- 400 random uploads with restarts, rewrites, late rows, failures, kills and new endings. Each
  publication matched a run from scratch.
- A 2 GB upload (399 of 400 results reused), 20,000 products (26 s), and 10 million rows that aren't
  grouped (9 s).

I found nothing wrong with `--ending`. I didn't try a power cut, a shared disk or a second user.

Below, OLD is `product,units` and the rows `bed,1`, `sofa,2` and `desk,3`. NEW has `bed,10`,
`sofa,200` and `desk,30`. The options are `--file in/sales.csv --out out`, and "rule" means one in
NOTES.md.

### Bug 1: an edited script's old forecasts are published as new
**Input.** OLD is in place, and `my model.sh` is `echo v1`. Run with
`--once sh -c 'sh "my model.sh"'`. Change the script to `echo v2`, and run the same again.

**Right answer.** Each result is `v2`, by rules 1 and 9. The argument names a script with a listed
ending, by its path from the working folder, just as README.md's `-c 'Rscript model.R'` does.

**What it did.** It logged `published 3 results: 3 reused, 0 run` and exited with 0, and each result
was `v1`. When the edit came while a watcher ran, and the next file changed only sofa, it published
a mix: `v2` for sofa and `v1` for the others. There's no warning.

These commands keep their old results too, after an edit to the script, program or model.jar:
- `sh -c 'sh "Demand Models/model.sh" | cat'`, and the same with `"R&D/model.sh"` or `"model(1).sh"`
- `sh -c 'sh my\ model.sh'`
- `sh -c '"./my models/forecast" | cat'`
- `java -cp model.jar:lib.jar Model`, though `java -cp model.jar Model` is run again
- ``sh -c 'echo `./forecast`'`` and ``sh -c 'echo `sh model.sh`'``, though `$(sh model.sh)` is run
  again

### Bug 2: after OUT is removed or moved, two watchers share it and publish garbled results
**Input.** ./forecast sleeps for 1 s, and then prints the sum of the units. Start a watcher, and let
it publish OLD. To start afresh, run `rm -rf out` or `mv out out.old`, and start a second watcher
with the same options, forgetting that the first still runs. After 2.5 s, rename NEW into place.

**Right answer.** bed.out is the one line `10`, by rule 1. Or else a watcher stops before any harm
is done, as the second does, with `another headstart is using out`, if OUT is left alone.

**What it did.** Both ran. bed.out was published with two lines, `10` and `10`, and the log said
`published 3 results: 0 reused, 3 run`. The other watcher exited with 1, over a missing file in
out/scratch. The garbled results last: with both watchers gone, `--once` reused them and exited with
0. All three tries left such results, though in one both watchers exited, and only the later run
published them. When one watcher's runs were slower than the other's, the published files had an
unfinished run's output in them, against rule 5.

### Bug 3: setting only a complete file's modification time holds it
**Input.** A watcher has published OLD. Write NEW to in/sales.csv.part, and then run
`mv in/sales.csv.part in/sales.csv; touch -m -d '1 hour ago' in/sales.csv`, as an uploader might to
keep the source's date.

**Right answer.** NEW is published, by rule 8. No byte was written under the final name, and
NOTES.md counts a `touch` as a change to a final file and not as a write.

**What it did.** It said that the name is held, since the file "is being written in place". OLD's
results stayed, and after a restart `--once` went on waiting. A plain `touch` doesn't do this.

### For the owner to decide
README.md or NOTES.md names each of these gaps. I tried each, and each could hurt.
1. **A live copy that Linux doesn't report is published half sent if it pauses.** I pointed the
   final name at week2.csv, as a link, and the copy to that stalled for 3 s after `sofa,2` of
   `sofa,200`. sofa's result became 2, and desk's was removed. The name was held when the copy went
   on, but the wrong results stayed. README.md mentions only a copy that "dies before the next
   look". A hard link to a stalled copy was also published, once its writer died.
2. **A script that a shell line names through `~` or a variable isn't followed.** After an edit,
   `sh -c 'sh ~/model.sh'` and `sh -c 'sh $PWD/model.sh'` reuse every old result, with no warning.
   So does a command whose variable has a new value. Should the watcher list the files that it
   follows when it starts?
3. **README.md's way to get mended results can cost the next upload its finished work.** I edited
   the command, let NEW's bed and sofa finish early with it, and renamed OLD away and back. Both
   were run again when NEW arrived, though neither their sections nor the command had changed.
   NOTES.md allows this, but rule 4 doesn't, and README.md says to do it "when it suits you".
4. **A cut-off file replaces good results** if its uploader renames it, or if a watcher is started
   after the folder's link was repointed. Both are recorded as limits. Each time, sofa's result
   became 2 and desk's was removed, and nothing in that publication's log showed it.
