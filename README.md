# init-table

Opens a display panel's binary init table in your editor as annotated text, and reassembles it when
the editor closes.

    stet release -o out/init-table    # builds it

    cp example/panel.bin /tmp/panel.bin
    out/init-table show /tmp/panel.bin -d example/panel.dict
    out/init-table edit /tmp/panel.bin -d example/panel.dict -c /tmp/panel.txt
    out/init-table new /tmp/other.bin -d example/panel.dict

The editor is the one in `VISUAL`, or else `EDITOR`, and has to wait until you close the file, as
`code --wait` does. `-d` names your dictionary. A table has no room for comments, so `-c` names a
file that keeps them from one edit to the next. `-l` names a description of your loader.

If the `-c` file isn't blank and its entries differ from the table's, every line of it that isn't
blank is put at the end of the text, as a comment. The file is then only rewritten if you change the
text.

The exit code is 0 if all went well, 1 if something wasn't saved or `show` couldn't print, and 2 if
the command line or an input file is wrong. It's 141 if the output is a closed pipe, and 101 if an
edit's last message can't be printed. In both cases the edit itself has been saved.

## The text

    SLPOUT                            # a command from the dictionary
    delay     120 ms                  # from 1 to 65535, or as your loader allows
    COLMOD    55  [pixel=16-bit]      # a payload in hex, and its decoded fields
    0xb1      01 2c 2d                # any command, by its code
    MADCTL    68 order=RGB            # a setting, which makes this 60

Add, remove and reorder lines as you like. To change a field, edit the hex or add a setting. You can
delete the old `[fields]` beside it, or leave them, unless the entry now equals one that the table
already had, or they give a value to a field that the payload is now too short for. So
`COLMOD [pixel=16-bit]` is an error, and `COLMOD [pixel=?]` isn't. Two entries of one command can
pass each other's fields as left over, so check the hex that you edit.

If the text has errors, nothing is saved, and the editor reopens with each error under its line, on
a line that starts with `!!`. You needn't delete those. But one that you've changed, or that's from
another run, is an error until you fix or delete it. To give up, delete every line, close the editor
without touching the errors, or make it exit with a failure, as vim's `:cq` does. A text with no
entries gives up too, unless the table is already empty. If text that you typed can't be saved, it's
put in a temporary file, which is your draft, and you're told where.

## Setting a field

After a command's hex, if it has any, and before any `[fields]`, a line may have settings. Each is
one word, `NAME=VALUE`, for a field that the dictionary gives that command.

    COLMOD 55 pixel=18-bit    # COLMOD 56
    CASET end=319             # CASET 00 00 01 3f
    0x2a 00 10 end=0x1ff      # CASET 00 10 01 ff

VALUE is one of the field's labels, or else a number, decimal or `0x` hex. A label comes first, even
one that looks like a number. Names and labels are case-sensitive. Just that field's bits change,
and a payload that stops short of the field grows with `00` bytes. Settings apply from left to
right, so where two share bits, the later one wins. The `[fields]` set nothing, and are checked
against the resulting payload.

It's an error if the command has no such field, if the value is neither a label nor a number that
fits, if two of the field's values share the label, or if hex follows a setting. Settings aren't
kept: `show`, the next edit and the comments file give the resulting hex.

You can copy a value from the `[fields]` into a setting. One that has no label is shown in decimal,
or in hex if that would be one of the field's labels. With `0=1 1=2 2=4 3=8`, 2 is shown as `4`, and
4 as `0x4`. If that's a label too, it's `0x04`, and so on.

A field that the payload doesn't reach is shown as `?`, which isn't an error. **A label may be `?`
too, and then the two look alike.** As a setting, `?` stores that label's value.

## Resuming a draft

Mend the draft in any editor, and give it to `edit` or `new` with `--from`:

    out/init-table edit /tmp/panel.bin --from DRAFT -d example/panel.dict -c /tmp/panel.txt

It's taken as the text that the editor saved, so no editor opens, and the draft is never changed. If
it has errors, nothing is saved, and each wrong line is printed with its number and its errors. Any
`!!` line is one, so delete those. The command is refused if the draft is also the table or the `-c`
file, or if the `-c` file isn't blank and its entries differ from the table's.

It's also refused, with exit code 2 and nothing written, if the `-c` file has a comment that's
nowhere in the draft, and the first such comment is quoted. A comment is what follows a line's first
`#`. Spaces at its ends don't matter, and it may move to any line. Empty comments and the editor's
help don't count. To drop or reword a comment, use the editor, or change the `-c` file first.

If your edit was refused because the table changed, appeared or was removed meanwhile, the draft
starts with a `!!` line that says so. Merge that change into your text, and then delete the line.
**`--from` replaces the whole table, and can't notice a change that was made after the draft was.**
Compare an old draft with `show` first.

## The dictionary

    command 0x2a CASET
      field start bytes 0-1                    # up to 8 bytes, high byte first
    command 0x36 MADCTL
      field order byte 0 bit 3  0=RGB 1=BGR    # labels for values
    command 0x3a COLMOD
      field pixel byte 0 bits 2-0  5=16-bit 6=18-bit

Bytes count from the start of the payload, and bit 0 is the lowest. A label can't have a `#`, so a
dictionary is refused if one directly follows a label, as in `0=CS#`. Any other `#` starts a
comment.

## The table

This is the format without `-l`.

| Entry | Bytes |
|-|-|
| A command | its code, its payload's length (0 to 255), and the payload |
| A delay | the marker `FF`, and the milliseconds in two bytes, high byte first |
| The end | the end byte `FE`, and the checksum |

Wherever `FF`, `FE` or `FD` is a value, whether in a payload, a code, a length, a delay or the
checksum, it's written as `FD` and then the value less `0x20`. So `FF` becomes `FD DF`. A length
counts bytes before they're escaped. The checksum is the value that brings the sum of the stored
bytes, up to and including `FE`, to a multiple of 256.

## Describing your loader

`edit`, `new` and `show` take `-l FILE` or `--loader FILE`. It has one setting to a line, in any
order, with blank lines and `#` comments. Numbers are decimal or `0x` hex.

| Setting | Meaning | If left out |
|-|-|-|
| `marker B`, `end B`, `escape B` | the three reserved bytes | `0xff`, `0xfe`, `0xfd` |
| `escape_by minus B` or `escape_by xor B` | what follows the escape byte: the value less B (modulo 256), or xor B | `minus 0x20` |
| `delay_bytes 1`, `2 big` or `2 little` | how a delay's count is stored | `2 big` |
| `delay_unit N` | milliseconds to a count, 1 to 1000 | 1 |
| `max_delay N` | milliseconds, from one unit to the most that the count holds, and never over 65535 | the most allowed |
| `max_payload N` | bytes before escaping, 0 to 255 | 255 |
| `checksum sum`, `xor` or `crc8` | see below | `sum` |
| `slot N pad B` | the file is exactly N bytes, 2 to 16777216, filled with B after the checksum | no padding |

Just the three reserved bytes are escaped. Every checksum covers the stored bytes up to and
including the end byte. `sum` is the one above, and `xor` is their exclusive or. `crc8` has
polynomial 0x07, starts at 0, and has no reflection or final xor. The loader stops after the
checksum, so padding is never escaped, and may be any byte.

A description is refused, with exit code 2, if a setting is unknown, repeated, malformed or out of
range, if two reserved bytes are equal, or if one's escaped form would end in a reserved byte.

Your text keeps its delays in milliseconds. It's an error if a delay is over `max_delay` or isn't a
whole number of units, or if a payload is over `max_payload`. Once every line is valid, a table
that's too long for the slot gets an error under its last entry. Nothing is cut, split or rounded to
fit. A stored table that breaks the description is refused as damaged, with the offset. A comments
file that breaks its limits just doesn't match the table.

**A wrong `delay_unit` or byte order can't always be noticed.** The table doesn't record them, and
its checksum matches either way. So it may open without complaint, show the wrong delays, and store
the ones that you type wrongly. Check a delay that you know with `show` before you edit.

To move a table to another loader, print its text with the old description, and save that with the
new one:

    out/init-table show old.bin -l old.loader -d example/panel.dict > moved.txt
    out/init-table new new.bin -l new.loader -d example/panel.dict --from moved.txt

Whatever the new loader can't take is listed as an error, for you to mend in moved.txt. To bring your
comments along, give `show` your `-c` file, and give `new` a fresh one.

## What's proved, and what's tested

Proved of the bytes, for every table and every accepted description:
- Decoding a table and encoding its entries gives the same bytes. Any entries that are encoded
  decode to the same entries. No file that fits in memory can crash the decoder.
- Only a table that's within the loader's limits and fits its slot is decoded or encoded.
- The loader finds just the table's delays, in order and to the millisecond, even if it takes every
  marker byte before the padding for one. Each is from one unit to the loader's maximum.
- With the escapes undone, each command is its code, its payload's true length and its payload.
- The checksum matches the bytes.
- With a slot, the file is exactly that size, and only padding follows the checksum. With none,
  nothing does.

Proved of the text, for every dictionary and every accepted description:
- A text is accepted just when all its lines are valid, and its entries, if it has any, fit the
  slot. Then each line that isn't blank or a comment gives one entry, in order, with the code,
  payload or delay that's written on it. A line that breaks the loader's limits isn't valid.
- Otherwise every line that isn't valid gets an error, and no other line does. If all are valid,
  there's one error, under the last entry.
- A command's payload is its hex with its settings applied from left to right, and grows only as far
  as they need. With no setting, it's just the hex. A line with a wrong setting isn't valid.
- A setting changes no bit outside its field. Unless a later one shares a bit with it, the field
  then holds the label's value or the number that was given.
- The value that's shown for a field that the payload reaches, written as a setting, gives that same
  value or is an error.
- No text is accepted whose `[fields]` give a value to a field that the payload doesn't reach.
- Without `-c`, the text that the editor opens on assembles to the table that it came from.
- A name leads to the code that it's shown for, and can't be taken for a code or a delay.

Proved of an edit:
- A table is only saved if your latest text, or the `--from` file, has no error. It then holds what
  that text assembles to, with your `-d` dictionary and your `-l` loader. The text is taken as it
  is, but for its line endings and the `!!` lines that this run wrote.
- Comments are only saved after the table has been saved or found unchanged.
- Without `--from`, a table is only written if the editor changed its text.
- A table with no entries is never written.
- A comments file that doesn't match the table is only rewritten if the editor changed the text, and
  never with `--from`.
- With `--from`, no editor is run and no draft is made. The table and the comments are only saved
  after a check that each is another file than the one you resume.
- With `--from`, a comments file is only saved with every comment that it had, apart from empty ones
  and the editor's help.
- "saved" is only said once that save has succeeded. "is unchanged" is only said once the file has
  been read again, and held just the bytes that your text assembles to.
- If the editor reopens, it's on your latest text, with each error under its line.
- If the command fails, the last text that it read back from the editor is put in a file, or sent to
  standard error if that fails too. That leaves out the `!!` lines that this run wrote, and a text
  that's blank or that you hadn't changed. What an editor wrote before it failed is kept as well.
  Nothing is added to the text, except the `!!` line if the table was found to have changed.
- This project's code can't crash on an index out of range, or on converting a number.

Checked on every edit, before the editor opens: the text, with any comments put back, assembles to
the table. If it didn't, the command would crash there, with nothing written. It's proved that this
check isn't skipped.

Where the proofs stop:
- The loader is a model of the format above, in src/codec/device_model.stet. What a line means, and which
  lines are valid, is defined in src/listing/grammar.stet, and what one setting means is defined in
  src/dictionary/.
- A valid line may have left-over `[fields]`, so it isn't proved that they match your hex.
- A kill, a power cut or running out of memory isn't covered. One of those between the editor's
  closing and the save loses your text. So does a failing disk, if standard error fails as well.

Only tested:
- That an edit doesn't give up without cause: a valid text is saved, and one with errors reopens the
  editor. The same goes for `--from`. The proofs would also hold of a command that refused every
  edit.
- That lines which end with CR are read as lines.
- Reading a description: what each setting sets, its default, and that just the bad ones are
  refused, before anything is written or an editor opens.
- That a comments file which breaks the loader's limits is still read.
- What `show` prints.
- The offset that's given for damage, and the limits and sizes that errors state.
- Reading the dictionary's file, including which bytes, bits and labels it gives each field, and
  refusing a `#` that follows a label.
- Reading the comments file, and whether a field's value is shown by its label, in decimal or in
  hex.
- The wording of errors, including the word that a setting's error names, and that every `!!` line
  that was added comes out again.
- That the comments file has a setting's resulting hex, and not the setting.
- That the wrong lines of a file for `--from` are printed, with their numbers and errors.
- That `--from` writes nothing if a comment would be lost, and which one it quotes.
- Keeping the editor's comments, and putting comments back in their places. That includes every line
  of a comments file that doesn't match, and leaving that file alone if only the text's line endings
  changed.
- That the table and comments files are the ones on the command line, and that a failure's message
  names the file with your text. That includes the editor's own file, if it can't be read back.
- That a crash or a failing disk leaves the old table or the new one, and that a change made
  meanwhile is found, and isn't overwritten by that edit or by its draft as it stands.

## The code

Each layer is a folder in src/, and imports only those above it here.

| Folder | What it has |
|-|-|
| text | line endings, words and numbers, which every kind of text file has |
| codec | a loader's description, and entries to bytes and back |
| dictionary | names, fields and settings for them |
| listing | entries to text and back, error marks and comments |
| command | the files, including a loader's description, and the editor |
