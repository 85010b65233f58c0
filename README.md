# init-table

Opens a display panel's binary init table in your editor as annotated text, and reassembles it when
the editor closes.

    stet release -o out/init-table    # builds it

    cp example/panel.bin /tmp/panel.bin
    out/init-table show /tmp/panel.bin -d example/panel.dict
    out/init-table edit /tmp/panel.bin -d example/panel.dict -c /tmp/panel.txt
    out/init-table new /tmp/other.bin -d example/panel.dict

The editor is the one in `VISUAL`, or else `EDITOR`, and has to wait until you close the file, as
`code --wait` does. `-d` names your dictionary. A table has no room for comments, so `-c` names a
file that keeps them from one edit to the next.

The exit code is 0 if all went well, 1 if something wasn't saved, and 2 if the command line or an
input file is wrong.

## The text

    SLPOUT                            # a command from the dictionary
    delay     120 ms                  # from 1 to 65535
    COLMOD    55  [pixel=16-bit]      # a payload in hex, and its decoded fields
    0xb1      01 2c 2d                # any command, by its code

Add, remove and reorder lines as you like. To change a field, edit the hex. You can leave the old
fields beside it, or delete them.

If the text has errors, nothing is saved, and the editor reopens with each error under its line, on
a line that starts with `!!`. You needn't delete those. To give up, delete every line, close the
editor without touching the errors, or make it exit with a failure, as vim's `:cq` does. If text
that you typed can't be saved, it's put in a temporary file, and you're told where.

## The dictionary

    command 0x2a CASET
      field start bytes 0-1                    # up to 8 bytes, high byte first
    command 0x36 MADCTL
      field order byte 0 bit 3  0=RGB 1=BGR    # labels for values
    command 0x3a COLMOD
      field pixel byte 0 bits 2-0  5=16-bit 6=18-bit

Bytes count from the start of the payload, and bit 0 is the lowest.

## The table

| Entry | Bytes |
|-|-|
| A command | its code, its payload's length (0 to 255), and the payload |
| A delay | the marker `FF`, and the milliseconds in two bytes, high byte first |
| The end | the end byte `FE`, and the checksum |

Wherever `FF`, `FE` or `FD` is a value, whether in a payload, a code, a length, a delay or the
checksum, it's written as `FD` and then the value less `0x20`. So `FF` becomes `FD DF`. A length
counts bytes before they're escaped. The checksum is the value that brings the sum of the stored
bytes, up to and including `FE`, to a multiple of 256.

## What's proved, and what's tested

Proved, for every table:
- Decoding a table and encoding its entries gives the same bytes. Any entries that are encoded
  decode to the same entries. No file that fits in memory can crash the decoder.
- A loader that takes every `FF` in the file for a delay finds just the table's delay entries, in
  order, and each is from 1 to 65,535 ms.
- With the escapes undone, each command is its code, its payload's true length and its payload.
- The checksum matches the bytes.
- A table is only saved with the encoding of what the editor's latest text assembled to, once its
  `!!` lines were taken out, and only if the assembler found no error in it.
- A name that the dictionary gives for a code leads back to that code.

The loader in those proofs is a model of the format above, in src/codec/loader.stet.

Checked on every edit, before the editor opens: the table's text assembles to the same entries.

Only tested: writing and reading the text, finding its errors, adding and removing the `!!` lines,
reading the dictionary, decoding fields, and keeping comments and unsaved text. So is saving: that a
crash or a failing disk leaves the old table or the new one, and that a change made meanwhile isn't
overwritten.

## The code

Each layer is a folder in src/, and imports only those above it here.

| Folder | What it has |
|-|-|
| codec | entries to bytes and back |
| dictionary | names and fields |
| listing | entries to text and back, error marks and comments |
| command | the files and the editor |
