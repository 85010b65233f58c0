# Reviews

## 2027-01-07, at f67d839 (settings by name)

**No bug found.**

### What I tried, on the built program
- Settings: empty, signed and oversized values, a 64-bit field that ends at byte 254, labels such as
  `?`, `a=b` and `0x0`, shared labels, and settings on a delay, before hex or after `[fields]`.
- 1,471 random loaders and dictionaries with overlapping fields, against an encoder of my own, by
  the editor and by `--from`, with CR LF, a byte order mark and odd characters in comments. Each
  table was then reopened, shown, and its comments file or draft given to another table.
- Files: symbolic, dangling and hard links, pipes, `show` piped into `--from`, one file in two
  roles, missing folders, odd names and `TMPDIR`s, a full output, and a table cut at every length.
- Editors: vim in a terminal through an error round, six edits at once, and Ctrl-C, Ctrl-\, a
  hang-up, SIGTERM and SIGKILL in the first and second rounds. The typed text was left in the
  temporary folder each time, though after the last three nothing says so.
- Size: a full 16 MiB slot of 8.4 million commands. `show` took 2 s, and the slowest edit 17 s and
  5.4 GB, with a comments file that didn't match. A line of a million settings took 0.1 s.

### For the owner to decide
These all follow the written rules, but could hurt without a warning. The worst is first.

1. **Left-over `[fields]` can hide a slip in the hex.** In a table of `COLMOD 55` and `COLMOD 56`,
   change the first line to `COLMOD 53  [pixel=18-bit]`, with example/panel.dict. It's saved, as
   12-bit, because the other entry showed those fields. README.md warns of it.
2. **A value with no label can be shown just like another value's label.** With
   `field div byte 0 bits 2-0 0=1 1=2 2=4 3=8`, both `CLOCK 02` and `CLOCK 04` show `[div=4]`. Since
   a label comes first, copying `div=4` from the second into a setting stores 02. No page warns that
   the shown value is ambiguous.
3. **`--from` replaces the kept comments with the draft's, even if it has none.** With
   `SLPOUT # why` kept in c.txt, run `show t.bin > d.txt`, forgetting `-c`, and then
   `edit t.bin --from d.txt -c c.txt`. It says "t.bin is unchanged", and the comment is gone, with
   no editor to have shown it.
4. **A wrong `delay_unit` or byte order gives wrong delays.** example/panel.bin's 150 ms shows as
   1500 ms with `delay_unit 10`, and as 38400 ms with `delay_bytes 2 little`. README.md warns of it.
5. **An editor that doesn't wait ends the edit at once,** with "is unchanged" and exit code 0. What
   it saves later never reaches the table. README.md says that the editor has to wait.
6. **In a text with both LF and lone CR endings, a comment hides the entries after it.** The draft
   `0x01\n0x11 # wake\r0x29\r0x13\n` is saved as two entries, not four. NOTES.md gives the rule.

One more is only a nuisance. A draft with `COLMOD 55 pixel=18-bit [pixel=16-bit]` is saved by
`edit --from` the first time, but refused the second, and as a `-c` file, since its `[fields]` no
longer count as left over.
