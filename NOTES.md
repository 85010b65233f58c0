# Notes

## Open question
- Should a dictionary be refused if it has the label `?`? That's also how a field that the payload
  doesn't reach is shown, so with `3=?`, copying its `?` into a setting stores 3. For now the label
  is allowed, and a missing field counts as having no value for rules 17 and 19.

## Rules that must always hold
These hold under every description that's accepted, with that loader's bytes and limits.

1. If I don't change a table's text, I get back exactly the bytes that I had.
2. The loader never takes anything in my payloads for a delay. It sees the delays that I wrote, and
   no others.
3. Every delay is a whole number of the loader's units, from one unit to the loader's maximum.
4. The length written for a command is the length of its payload, and is within the loader's limit.
5. A saved table's checksum matches its bytes.
6. Nothing is saved while my text has an error, and I see each error under its line.
7. A failed save never leaves me with half a table, or costs me the text that I typed. A kill or a
   power cut may cost me the text, but leaves the table whole.
8. I'm only told that a table is unchanged if its file holds what my text assembles to.
9. Every line of my text is saved as an entry, is blank or a comment, or is shown to me as an error.
   Only the program's own error lines are dropped.
10. A comments file that doesn't match the table never loses an entry or a comment unless I deleted
    it in the editor.
11. A table with no entries is never written.
12. The file that I give to `--from` is never changed.
13. With a slot, a saved table is exactly that size and has every entry that I wrote. Nothing is
    cut, split or rounded to fit.
14. With a bad description, nothing is written and no editor opens.
15. A setting changes no bit outside its field, and unless a later one overwrites it, the saved field
    has the value that I gave.
16. A valid line without settings stores what it did before there were any.
17. Nothing is saved while `[fields]` give a value to a field that the payload doesn't reach.
18. With `--from`, no comment in my comments file is lost.
19. The value that's shown for a field, written as a setting, stores that same value or is an error.

## Other rules
- A damaged table is refused with the offset of the damage, and is never repaired. That includes a
  wrong checksum, a delay of 0, an escape that isn't needed, and padding where there's no slot.
- A delay or a payload that's over its limit is reported at the start of its entry. A file that
  isn't its slot's size is reported before any other damage, at the end of the shorter of the two.
- A description's first mistake stops the command. Its words are case-sensitive. `max_delay` needn't
  be a whole number of units.
- A text with no entries never gets the slot's error, even if an empty table wouldn't fit.
- If the entries haven't changed, the table's file isn't rewritten.
- If the table's file changes or is removed while the editor is open, the edit is refused, even if
  it changed no entry. Neither the table nor its comments are saved. Removing its folder, or putting
  a folder in its place, counts too. There's no draft if the text was left as it opened.
- An editor that fails after writing its file may have cut it short, so the text from the round
  before is kept too, and both files are named.
- Text that can't be saved or put in a temporary file is printed on standard error, with any `!!`
  line that its draft would start with.
- The file for `--from` is read as the editor's is, with the same line endings, bytes that aren't
  UTF-8 and left-over fields. It's refused if a link makes it the table or the comments file.
- With `--from`, a comment has to be the whole of one in the draft, and once is enough however often
  the comments file has it. One that reads like a line of the help counts as the help. A missing
  comment is reported before the draft's errors, and after a mismatch, in the same message.
- `edit` needs a table that exists, and `new` needs a name that's free.
- A blank text gives up with "the text was emptied", even for a table that's already empty. A blank
  file for `--from` does too, with "the text has no entries".
- Lines end with LF or CR LF, in a text, a dictionary, a description or a comments file. In one that
  has no LF at all, they end with CR. Otherwise a lone CR is a space, and doesn't end a comment.
- Bytes that the editor saves and that aren't UTF-8 become U+FFFD, even in a comment.
- A `!!` line is the program's own if it wrote that line in any round of this run. Spaces and tabs
  at its end don't matter, but an indent does.
- A payload byte is exactly two hex digits, in either case. A delay's `ms` is optional.
- Fields that disagree with their hex are an error, unless they're left over from before the hex was
  edited. They count as left over if some entry with the same code showed them when the editor first
  opened. They're an error even then if the entry now equals one that the table already had, or is
  too short for a field that they give a value to.
- A setting's name ends at its first `=`, so a label may have one. A number may start with `0X`.
- A setting grows the payload to the last of the bytes that the dictionary gives its field, even if
  the field has no bit in that byte. It's an error if that's over the loader's `max_payload`.
- Each wrong setting gets an error, even if a later one would overwrite it. The settings of a command
  that isn't known aren't checked.
- A field that the payload is too short for is shown as `?`, and isn't an error. In `[fields]`, a
  `?` gives no value, even if the field has that label.
- A name has letters, digits and `_`, doesn't start with a digit, and is case-sensitive. No two
  commands share a name or a code, and none is named `delay`. A dictionary's first mistake stops the
  command.
- Without a dictionary, every command is shown by its code.
- A missing comments file counts as empty, and one that isn't a table's text is refused. It's saved
  after the table. It may have settings, as a draft would.
- A comments file with a line that no loader could store, such as `delay 0`, `delay 70000` or a
  payload of 256 bytes, is refused, with or without `-l`.
- The block for a comments file that doesn't match has the editor's help too, if the file does, as a
  draft's would. The help is never saved to a comments file, since every edit starts with it.
- A text that differs from the opening one only in its line endings counts as left as it opened.
