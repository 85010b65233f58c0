# init-table

A small display panel is started by an init table, a binary list of commands and delays that the
device's loader replays at power-on. This program lets you edit such a table as text, in your own
editor. It names the commands, decodes their fields, and works out the lengths, escapes and checksum
when you save.

## A first edit

Build the program, and go to a scratch copy of the example:

    stet release -o out/init-table
    export PATH="$PWD/out:$PATH"
    scratch=$(mktemp -d) && cp example/* "$scratch" && cd "$scratch"

`show` prints a table as text. `-d` names your dictionary, which gives the commands their names and
fields.

    $ init-table show panel.bin -d panel.dict
    SWRESET
    delay     150 ms
    SLPOUT
    delay     120 ms
    COLMOD    55  [pixel=16-bit]
    MADCTL    08  [flip_y=0 flip_x=0 swap_xy=0 order=BGR]
    CASET     00 00 01 3f  [start=0 end=319]
    0xb1      01 2c 2d
    WRDISBV   ff  [brightness=255]
    DISPON

`edit` opens that text in your editor, and saves the table when the editor closes. Here `sed` stands
in for you, and changes COLMOD's payload from 55 to 56. To do it by hand, leave out `VISUAL=...`.

    $ VISUAL="sed -i '/^COLMOD/s/55/56/'" init-table edit panel.bin -d panel.dict
    saved panel.bin
    $ init-table show panel.bin -d panel.dict | grep COLMOD
    COLMOD    56  [pixel=18-bit]

`new` is like `edit`, but starts a table from nothing. The editor is the one in `VISUAL`, or else
`EDITOR`. It has to wait until you close the file, as `code --wait` does.

For a real panel, you'll write a [dictionary](#the-dictionary), and
[describe your loader](#describing-your-loader) unless it reads [the usual format](#the-table).

## The text

Each entry has a line, and a `#` starts a comment.

    SLPOUT                            # a command from the dictionary
    delay     120 ms                  # from 1 to 65535, or as your loader allows
    COLMOD    55  [pixel=16-bit]      # a payload in hex, and its decoded fields
    0xb1      01 2c 2d                # any command, by its code
    MADCTL    68 order=RGB            # a setting, which makes this 60

Add, remove and reorder lines as you like. To change a field, edit the hex or add a setting. You can
delete the old `[fields]` beside it, or leave them, unless the entry now equals one that the table
already had, or they give a value to a field that the payload is now too short for. So
`COLMOD [pixel=16-bit]` is an error, and `COLMOD [pixel=?]` isn't. Two entries of one command can
pass each other's fields as left over, so check the hex that you edit.

If the text has errors, nothing is saved, and the editor reopens with each error under its line, on
a line that starts with `!!`. You needn't delete those. But one that you've changed, or that's from
another run, is an error until you fix or delete it. To give up, delete every line, close the editor
without touching the errors, or make it exit with a failure, as vim's `:cq` does. A text with no
entries gives up too, unless the table is already empty. If text that you typed can't be saved, it's
put in a temporary file, which is your draft, and you're told where. If that fails too, it's printed
on standard error.

## Setting a field

After a command's hex, if it has any, and before any `[fields]`, a line may have settings. Each is
one word, `NAME=VALUE`, for a field that the dictionary gives that command.

    COLMOD 55 pixel=18-bit    # COLMOD 56
    CASET end=319             # CASET 00 00 01 3f
    0x2a 00 10 end=0x1ff      # CASET 00 10 01 ff

VALUE is one of the field's labels, or else a number, decimal or `0x` hex. A label comes first, even
one that looks like a number. Names and labels are case-sensitive. Just that field's bits change,
and a payload that stops short of the field grows with `00` bytes. Settings apply from left to
right, so where two share bits, the later one wins. The `[fields]` set nothing, and are checked
against the resulting payload.

It's an error if the command has no such field, if the value is neither a label nor a number that
fits, if two of the field's values share the label, or if hex follows a setting. Settings aren't
kept: `show`, the next edit and the comments file give the resulting hex.

You can copy a value from the `[fields]` into a setting. One that has no label is shown in decimal,
or in hex if that would be one of the field's labels. With `0=1 1=2 2=4 3=8`, 2 is shown as `4`, and
4 as `0x4`. If that's a label too, it's `0x04`, and so on.

A field that the payload doesn't reach is shown as `?`, which isn't an error. **A label may be `?`
too, and then the two look alike.** As a setting, `?` stores that label's value.

## Keeping comments

A table has no room for comments, so they're only kept if you name a file for them with `-c`, as in
`-c panel.txt`. Give the same file to each `edit` or `show`, and they come back in their places.

If the `-c` file isn't blank and its entries differ from the table's, every line of it that isn't
blank is put at the end of the text, as a comment. The file is then only rewritten if you change the
text.

## Drafts and scripts

`edit` and `new` can take the text from a file, with `--from`. That's how you resume a draft once
you've mended it, and how a script changes a table:

    $ init-table show panel.bin -d panel.dict -c panel.txt > draft.txt
    $ echo 'NORON  # normal mode' >> draft.txt
    $ init-table edit panel.bin -d panel.dict -c panel.txt --from draft.txt
    saved panel.bin

The file is taken as the text that the editor saved, so no editor opens, and it's never changed. If
it has errors, nothing is saved, and each wrong line is printed with its number and its errors. Any
`!!` line is one, so delete those. The command is refused if the draft is also the table or the `-c`
file, or if the `-c` file isn't blank and its entries differ from the table's.

It's also refused, with exit code 2 and nothing written, if the `-c` file has a comment that's
nowhere in the draft, and the first such comment is quoted. A comment is what follows a line's first
`#`. Spaces at its ends don't matter, and it may move to any line. Empty comments and the editor's
help don't count. To drop or reword a comment, use the editor, or change the `-c` file first.

If your edit was refused because the table changed, appeared or was removed meanwhile, the draft
starts with a `!!` line that says so. Merge that change into your text, and then delete the line.
A draft that was kept for any other reason gets no `!!` line at its top, even if the table had
changed. **`--from` replaces the whole table, and can't notice such a change, or one that was made
after the draft was.** So compare a draft with `show` first.

**A script should use `--from`, and not pose as the editor.** An editor that keeps changing a text
with errors is reopened forever, as `EDITOR='sed -i s/16-bit/18-bit/'` is on the original example.

## The dictionary

A dictionary lists the panel's commands, each with its fields under it.

    command 0x2a CASET
      field start bytes 0-1                    # up to 8 bytes, high byte first
    command 0x36 MADCTL
      field order byte 0 bit 3  0=RGB 1=BGR    # labels for values
    command 0x3a COLMOD
      field pixel byte 0 bits 2-0  5=16-bit 6=18-bit

Bytes count from the start of the payload, and bit 0 is the lowest. A label can't have a `#`, so a
dictionary is refused if one directly follows a label, as in `0=CS#`. Any other `#` starts a
comment.

## The table

This is the format without `-l`.

| Entry | Bytes |
|-|-|
| A command | its code, its payload's length (0 to 255), and the payload |
| A delay | the marker `FF`, and the milliseconds in two bytes, high byte first |
| The end | the end byte `FE`, and the checksum |

Wherever `FF`, `FE` or `FD` is a value, whether in a payload, a code, a length, a delay or the
checksum, it's written as `FD` and then the value less `0x20`. So `FF` becomes `FD DF`. A length
counts bytes before they're escaped. The checksum is the value that brings the sum of the stored
bytes, up to and including `FE`, to a multiple of 256.

## Describing your loader

`edit`, `new` and `show` take `-l FILE` or `--loader FILE`, such as example/rom.loader. Each line
has a keyword and its values, in any order of lines, and there may be blank lines and `#` comments.
Numbers are decimal or `0x` hex.

| Line | Meaning | If left out |
|-|-|-|
| `marker B`, `end B`, `escape B` | the three reserved bytes | `0xff`, `0xfe`, `0xfd` |
| `escape_by minus B` or `escape_by xor B` | what follows the escape byte: the value less B (modulo 256), or xor B | `minus 0x20` |
| `delay_bytes 1`, `2 big` or `2 little` | how a delay's count is stored | `2 big` |
| `delay_unit N` | milliseconds to a count, 1 to 1000 | 1 |
| `max_delay N` | milliseconds, from one unit to the most that the count holds, and never over 65535 | the most allowed |
| `max_payload N` | bytes before escaping, 0 to 255 | 255 |
| `checksum sum`, `xor` or `crc8` | see below | `sum` |
| `slot N pad B` | the file is exactly N bytes, 2 to 16777216, filled with B after the checksum | no padding |

Just the three reserved bytes are escaped. Every checksum covers the stored bytes up to and
including the end byte. `sum` is the one above, and `xor` is their exclusive or. `crc8` has
polynomial 0x07, starts at 0, and has no reflection or final xor. The loader stops after the
checksum, so padding is never escaped, and may be any byte.

A description is refused, with exit code 2, if a keyword is unknown or repeated, if a value is
malformed or out of range, if two reserved bytes are equal, or if one's escaped form would end in a
reserved byte.

Your text keeps its delays in milliseconds. It's an error if a delay is over `max_delay` or isn't a
whole number of units, or if a payload is over `max_payload`. Once every line is valid, a table
that's too long for the slot gets an error under its last entry. Nothing is cut, split or rounded to
fit. A stored table that breaks the description is refused as damaged, with the offset. A comments
file that breaks its limits just doesn't match the table.

**Forgetting `-l` can't always be noticed.** With `marker 0x7e`, a table may open under the usual
loader too, and a payload's 7e is then saved unescaped, for your device to take as a delay. Your
loader's limits go unchecked as well.

**A wrong `delay_unit` or byte order can't always be noticed.** The table doesn't record them, and
its checksum matches either way. So it may open without complaint, show the wrong delays, and store
the ones that you type wrongly. Check a delay that you know with `show` before you edit.

To move a table to another loader, print its text with the old description, and save that with the
new one. The example is for the usual loader, so its `show` needs no `-l`.

    $ init-table show panel.bin -d panel.dict > moved.txt
    $ init-table new rom.bin -d panel.dict -l rom.loader --from moved.txt
    saved rom.bin

Whatever the new loader can't take is listed as an error, for you to mend in moved.txt. To bring
your comments along, give `show` your `-c` file, and give `new` a fresh one.

## Exit codes

The exit code is 0 if all went well, 1 if something wasn't saved or `show` couldn't print, and 2 if
the command line or an input file is wrong. It's 141 if the output is a closed pipe, and 101 if an
edit's last message can't be printed. In both cases the edit itself has been saved.

## What's proved, and what's tested

Stet's compiler proves rules about the code for every input. In short, it's proved that an unchanged
table keeps its bytes, that the loader never takes a payload for a delay, and that a table is only
saved with what your text says. Reading your other files and most of the messages are only tested.

### Proved

These hold of the bytes, for every table and every accepted description:
- Decoding a table and encoding its entries gives the same bytes. Any entries that are encoded
  decode to the same entries. No file that fits in memory can crash the decoder.
- Only a table that's within the loader's limits and fits its slot is decoded or encoded.
- The loader finds just the table's delays, in order and to the millisecond, even if it takes every
  marker byte before the padding for one. Each is from one unit to the loader's maximum.
- With the escapes undone, each command is its code, its payload's true length and its payload.
- The checksum matches the bytes.
- With a slot, the file is exactly that size, and only padding follows the checksum. With none,
  nothing does.

These hold of the text, for every dictionary and every accepted description:
- A text is accepted just when all its lines are valid, and its entries, if it has any, fit the
  slot. Then each line that isn't blank or a comment gives one entry, in order, with the code,
  payload or delay that's written on it. A line that breaks the loader's limits isn't valid.
- Otherwise every line that isn't valid gets an error, and no other line does. If all are valid,
  there's one error, under the last entry.
- A command's payload is its hex with its settings applied from left to right, and grows only as far
  as they need. With no setting, it's just the hex. A line with a wrong setting isn't valid.
- A setting changes no bit outside its field. Unless a later one shares a bit with it, the field
  then holds the label's value or the number that was given.
- The value that's shown for a field that the payload reaches, written as a setting, gives that same
  value or is an error.
- No text is accepted whose `[fields]` give a value to a field that the payload doesn't reach.
- Without `-c`, the text that the editor opens on assembles to the table that it came from.
- A name leads to the code that it's shown for, and can't be taken for a code or a delay.

These hold of an edit:
- A table is only saved if your latest text, or the `--from` file, has no error. It then holds what
  that text assembles to, with your `-d` dictionary and your `-l` loader. The text is taken as it
  is, but for its line endings and the `!!` lines that this run wrote.
- Comments are only saved after the table has been saved or found unchanged.
- Without `--from`, a table is only written if the editor changed its text.
- A table with no entries is never written.
- A comments file that doesn't match the table is only rewritten if the editor changed the text, and
  never with `--from`.
- With `--from`, no editor is run and no draft is made. The table and the comments are only saved
  after a check that each is another file than the one you resume.
- With `--from`, a comments file is only saved with every comment that it had, apart from empty ones
  and the editor's help.
- "saved" is only said once that save has succeeded. "is unchanged" is only said once the file has
  been read again, and held just the bytes that your text assembles to.
- If the editor reopens, it's on your latest text, with each error under its line.
- If the command fails, the last text that it read back from the editor is put in a file, or sent to
  standard error if that fails too. That leaves out the `!!` lines that this run wrote, and a text
  that's blank or that you hadn't changed. What an editor wrote before it failed is kept as well.
  Nothing is added to the text, except the `!!` line if the table was found to have changed.
- This project's code can't crash on an index out of range, or on converting a number.

One rule is checked on every edit instead, before the editor opens: the text, with any comments put
back, assembles to the table. If it didn't, the command would crash there, with nothing written.
It's proved that this check isn't skipped.

The proofs stop in three places:
- The loader is a model of the format above, in src/codec/device_model.stet. What a line means, and
  which lines are valid, is defined in src/listing/grammar.stet, and what one setting means is
  defined in src/dictionary/.
- A valid line may have left-over `[fields]`, so it isn't proved that they match your hex.
- A kill, a power cut or running out of memory isn't covered. One of those between the editor's
  closing and the save loses your text. So does a failing disk, if standard error fails as well.

### Only tested

The proofs would also hold of a command that refused every edit. So it's only tested that a valid
text is saved, from the editor or with `--from`, and that one with errors reopens the editor.

The proofs take your dictionary, description and comments file as they were read. Reading them is
only tested: what each line means, the defaults, lines that end with CR, and which files are refused
before anything is written or an editor opens. So is using the very table and comments file that you
named.

What you're shown is mostly only tested. That's what `show` prints, whether a value appears as a
label, in decimal or in hex, and what a message says, such as a wrong word or line, a limit, the
offset of damage or the file that has your text. It's also only tested that every `!!` line that was
added comes out again.

It's only tested that your comments are kept from the editor, beside each setting's resulting hex,
and come back in their places. The same goes for a comments file that doesn't match the table or
breaks the loader's limits: all its lines are shown, and it's left alone if only the text's line
endings changed. That `--from` writes nothing when it would lose a comment, and which one it quotes,
is only tested too.

Lastly, it's only tested that a crash or a failing disk leaves the old table or the new one, and
that a change made meanwhile is found, and isn't overwritten by that edit or by its draft as it
stands.

## The code

Each layer is a folder in src/, and imports only those above it here.

| Folder | What it has |
|-|-|
| text | line endings, words and numbers, which every kind of text file has |
| codec | a loader's description, and entries to bytes and back |
| dictionary | names, fields and settings for them |
| listing | entries to text and back, `!!` lines and comments |
| command | the files, including a loader's description, and the editor |

A module's tests are beside it. Those in src/scenes run the whole command on a simulated machine,
with a file for each subject, and the scripts in test/ run the built program, as test/readme.py does
for the examples above. `stet prove --thorough` and `stet test --thorough --scripts` check it all.
