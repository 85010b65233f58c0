# Reviews

## 2027-01-07, at f67d839 (settings by name)

**No bug found.**

### What I tried, on the built program
- Settings: empty, signed and oversized values, a 64-bit field that ends at byte 254, labels such as
  `?`, `a=b` and `0x0`, shared labels, and settings on a delay, before hex or after `[fields]`.
- 1,471 random loaders and dictionaries with overlapping fields, against an encoder of my own, by
  the editor and by `--from`, with CR LF, a byte order mark and odd characters in comments. Each
  table was then reopened, shown, and its comments file or draft given to another table.
- Files: symbolic, dangling and hard links, pipes, `show` piped into `--from`, one file in two
  roles, missing folders, odd names and `TMPDIR`s, a full output, and a table cut at every length.
- Editors: vim in a terminal through an error round, six edits at once, and Ctrl-C, Ctrl-\, a
  hang-up, SIGTERM and SIGKILL in the first and second rounds. The typed text was left in the
  temporary folder each time, though after the last three nothing says so.
- Size: a full 16 MiB slot of 8.4 million commands. `show` took 2 s, and the slowest edit 17 s and
  5.4 GB, with a comments file that didn't match. A line of a million settings took 0.1 s.

### For the owner to decide
These all follow the written rules, but could hurt without a warning. The worst is first.

1. **Left-over `[fields]` can hide a slip in the hex.** In a table of `COLMOD 55` and `COLMOD 56`,
   change the first line to `COLMOD 53  [pixel=18-bit]`, with example/panel.dict. It's saved, as
   12-bit, because the other entry showed those fields. README.md warns of it.
2. **A value with no label can be shown just like another value's label.** With
   `field div byte 0 bits 2-0 0=1 1=2 2=4 3=8`, both `CLOCK 02` and `CLOCK 04` show `[div=4]`. Since
   a label comes first, copying `div=4` from the second into a setting stores 02. No page warns that
   the shown value is ambiguous.
3. **`--from` replaces the kept comments with the draft's, even if it has none.** With
   `SLPOUT # why` kept in c.txt, run `show t.bin > d.txt`, forgetting `-c`, and then
   `edit t.bin --from d.txt -c c.txt`. It says "t.bin is unchanged", and the comment is gone, with
   no editor to have shown it.
4. **A wrong `delay_unit` or byte order gives wrong delays.** example/panel.bin's 150 ms shows as
   1500 ms with `delay_unit 10`, and as 38400 ms with `delay_bytes 2 little`. README.md warns of it.
5. **An editor that doesn't wait ends the edit at once,** with "is unchanged" and exit code 0. What
   it saves later never reaches the table. README.md says that the editor has to wait.
6. **In a text with both LF and lone CR endings, a comment hides the entries after it.** The draft
   `0x01\n0x11 # wake\r0x29\r0x13\n` is saved as two entries, not four. NOTES.md gives the rule.

One more is only a nuisance. A draft with `COLMOD 55 pixel=18-bit [pixel=16-bit]` is saved by
`edit --from` the first time, but refused the second, and as a `-c` file, since its `[fields]` no
longer count as left over.

## 2027-01-07, at 27eff62 (a second look)

**No bug found.**

### What I tried, on the release build, where the review above didn't look
- Bad input: 5,000 random descriptions, most of them wrong, and 4,460 tables, most of them damaged,
  against a reader of my own. Every refusal and every offset agreed.
- Garbled text: 2,500 each of dictionaries, comments files and drafts, with control characters,
  Unicode spaces, stray brackets and stale `!!` lines. None crashed it, and the editor and `--from`
  always saved the same bytes.
- Histories: 60 runs of 25 steps on one comments file, with and without `-c` and `-d`, with error
  rounds, failed editors, `--from` and a second table. No comment was lost or doubled.
- Permissions: a table, comments file, folder or `TMPDIR` that can't be written or read, and a limit
  on file size. A saved table keeps its owner and extended attributes.
- Failing calls: 951 two-round edits, each with a file call made to fail by strace. The table was
  always the old one or the new one, and the typed text and the old comments were always kept.
- The terminal: Ctrl-Z, `bg` and `fg` in vim, a start in the background, ed, closed standard
  streams, an ignored SIGCHLD, and options that are joined, repeated or misspelled.
- Size: a dictionary of 510,000 fields and 65,536 labels, a million errors in one round, and 20 MB
  of random bytes as a draft. None took over 4 s.

### For the owner to decide
No written rule forbids these, but they could hurt without a warning. The worst is first.

1. **Forgetting `-l` can save a table that the loader misreads.** With `marker 0x7e`, a table of
   `0x11` and `0x29` is valid under the usual loader too. Edit it without `-l`, and add
   `0x51 7e 01 02`. It's saved with the 7e unescaped, which the device would take for a delay.
   Likewise, if a loader differs only in its limits, every table of its opens without `-l`, and
   `delay 9000` is saved though `max_delay` is 500. README.md only warns of a wrong unit or byte order.
2. **Resuming a draft undoes the change that it was refused for.** Someone adds `0x21` while my
   editor is open, so my edit is refused, and I'm given a draft. `edit --from` with that draft says
   "saved", and their `0x21` is gone. README.md doesn't say to merge the two first.
3. **A `#` inside a word starts a comment.** With `field in byte 0 0=port#1 1=port#2`, the
   dictionary is accepted, with just the label `0=port`. `SRC in=port#2` then stores 00, not 01.
4. **A script as the editor can be reopened forever.** On the example table,
   `EDITOR='sed -i s/16-bit/18-bit/'` changes the `[fields]`, and then each round's own `!!` line, so
   the errors never count as untouched. It ran 733 rounds in 5 s, printing nothing, and a like run
   was still going after 10 minutes. The table wasn't harmed.
5. **`new --from` overwrites a `-c` file that has only comments,** since its entries, none, match
   those of a table that doesn't exist yet. It's like the first review's gap 3.

One more is only a nuisance. If the table is saved but its comments aren't, as with a read-only `-c`
file, the draft can't be resumed with that file, which no longer matches. A fresh `-c` name is needed.
