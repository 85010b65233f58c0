# Notes

## Rules that must always hold
These hold under every description that's accepted, with that loader's bytes and limits.

1. If I don't change a table's text, I get back exactly the bytes that I had. I'm only told that a
   table is unchanged if its file holds what my text assembles to.
2. The loader never takes anything in my payloads for a delay. It sees the delays that I wrote, and
   no others.
3. Every delay is a whole number of the loader's units, from one unit to the loader's maximum.
4. The length written for a command is the length of its payload, and is within the loader's limit.
5. A saved table's checksum matches its bytes.
6. With a slot, a saved table is exactly that size and has every entry that I wrote. Nothing is cut,
   split or rounded to fit.
7. A table with no entries is never written.
8. Every line of my text is an entry, is blank or a comment, or has its error shown under it, and
   nothing is saved while there's an error. Only the program's own error lines are dropped.
9. Nothing is saved while `[fields]` give a value to a field that the payload doesn't reach. A `?`
   there gives no value, even if the field has that label.
10. A setting changes no bit outside its field, and unless a later one overwrites it, the saved
    field has the value that I gave.
11. The value that's shown for a field that the payload reaches, written as a setting, stores that
    same value or is an error.
12. A failed save never leaves me with half a table, or costs me the text that I typed. A kill or a
    power cut may cost me the text, but leaves the table whole.
13. A comments file loses no comment to `--from`, and one that doesn't match the table loses no
    entry or comment unless I deleted it in the editor.
14. The file that I give to `--from` is never changed.
15. With a bad description, nothing is written and no editor opens.

## Other rules

### The table
- `edit` needs a table that exists, and `new` needs a name that's free.
- If the entries haven't changed, the table's file isn't rewritten.
- A damaged table is never repaired. Damage includes a wrong checksum, a delay of 0, an escape that
  isn't needed, and padding where there's no slot.
- A delay or a payload that's over its limit is reported at the start of its entry. A file that
  isn't its slot's size is reported before any other damage, at the end of the shorter of the two.
- An edit is refused for a change made meanwhile even if it changed no entry itself, and its
  comments aren't saved either. Removing the table's folder, or putting a folder in the table's
  place, counts as a change.

### The text
- Lines end with LF or CR LF, in a text, a dictionary, a description or a comments file. In one that
  has no LF at all, they end with CR. Otherwise a lone CR is a space, and doesn't end a comment.
- A text that differs from the opening one only in its line endings counts as left as it opened, and
  one that was left so gets no draft.
- Bytes that aren't UTF-8, from the editor or from `--from`, become U+FFFD, even in a comment.
- A payload byte is exactly two hex digits, in either case. A delay's `ms` is optional.
- `[fields]` can only be left over if some entry with the same code showed them in the table as it
  was read.
- A `!!` line is the program's own if it wrote that line in any round of this run. Spaces and tabs
  at its end don't matter, but an indent does.
- A blank text gives up with "the text was emptied", even for a table that's already empty. A blank
  file for `--from` does too, with "the text has no entries".
- An editor that fails after writing its file may have cut it short, so the text from the round
  before is kept too, and both files are named.

### Settings
- A setting's name ends at its first `=`, so a label may have one. A number may start with `0X`.
- A setting grows the payload to the last of the bytes that the dictionary gives its field, even if
  the field has no bit in that byte. It's an error if that's over the loader's `max_payload`.
- Each wrong setting gets an error, even if a later one would overwrite it. The settings of a
  command that isn't known aren't checked.

### The comments file
- A missing one counts as empty, and one that isn't a table's text is refused. So is one with a line
  that no loader could store, such as `delay 0`, `delay 70000` or a payload of 256 bytes, with or
  without `-l`. It may have settings, as a draft would.
- A whole line of the editor's help is never saved to it, since every edit starts with the help. If
  it has such lines, as a draft would, they're only shown in the block for a file that doesn't
  match.
- With `--from`, a comment has to be the whole of one in the draft, and once is enough however often
  the comments file has it. One that reads like a line of the help counts as the help, wherever it
  stands. A missing comment is reported before the draft's errors, and after a mismatch, in the same
  message.
- The file for `--from` is refused if a link makes it the comments file or the table.

### The dictionary and the description
- The first mistake in either stops the command, and the words of both are case-sensitive.
- A name has letters, digits and `_`, and doesn't start with a digit. No two commands share a name
  or a code, and none is named `delay`. Without a dictionary, every command is shown by its code.
- `max_delay` needn't be a whole number of units.
