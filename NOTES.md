# Notes

## Open questions about the spec
SPEC.md is a brief, so these were decided here.
- **How is a file known to be final?** It's uploaded under another name and then renamed, as rsync
  and most SFTP clients can do. A file that's seen being written under the final name is never
  published, since an upload that died there looks just like one that finished.
- **What's a section?** The file is CSV with a header. A product's section is the header and all of
  that product's rows, in the file's order, wherever they are in it.
- **What does the forecasting command take?** One section on its standard input. What it prints is
  that product's result.
- **What if the command fails for one product?** Nothing is published, since the spec has the
  results published together.

## Rules that must always hold
1. The published results are what I'd get by processing the finished file from scratch.
2. Nothing is published from an abandoned upload.
3. I see all of one file's results or all of another's, never a mix or a part, even after a crash.
4. A section that comes through a restarted upload unchanged isn't forecast again.
5. What a failed or interrupted command printed is never taken for a result.
6. The sales file is only read, and nothing that's in it can name a file outside the output folder.
