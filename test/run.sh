#!/bin/sh
# Tests the output and exit codes of the built program, $PROGRAM. It runs in an empty folder.
set -eu

# Runs a command, saves what it prints in the files out and err, and checks its exit code.
expect_exit() {
  expected_code=$1
  shift
  code=0
  "$@" > out 2> err || code=$?
  if [ "$code" != "$expected_code" ]; then
    echo "$*: expected exit code $expected_code, but got $code: $(cat err)"
    exit 1
  fi
}

expect_text() {
  grep -qF -- "$2" "$1" || { echo "expected '$2' in $1, but got: $(cat "$1")"; exit 1; }
}

example=$(dirname "$0")/../example
cp "$example/panel.bin" "$example/panel.dict" .

expect_exit 0 "$PROGRAM" show panel.bin -d panel.dict
expect_text out 'COLMOD    55  [pixel=16-bit]'

unset VISUAL
export TMPDIR="$PWD/drafts"
mkdir "$TMPDIR"

expect_exit 0 env EDITOR=true "$PROGRAM" edit panel.bin -d panel.dict
expect_text out 'panel.bin is unchanged'
cmp panel.bin "$example/panel.bin"

# This editor makes a mistake, and mends it when it's reopened, if the table is still the old one.
cat > editor.sh <<'END'
set -e
if grep -q '^!! error: a delay is' "$1"; then
  cmp panel.bin before.bin
  sed 's/^delay 0$/delay 255 # settle/' "$1" > edited
else
  { cat "$1"; echo 'delay 0'; } > edited
fi
cat edited > "$1"
END
cp panel.bin before.bin
expect_exit 0 env EDITOR='sh editor.sh' "$PROGRAM" edit panel.bin --dictionary panel.dict -c panel.txt
expect_text out 'saved panel.bin'
expect_exit 0 "$PROGRAM" show panel.bin --comments panel.txt
expect_text out 'delay     255 ms  # settle'
[ -z "$(ls -A "$TMPDIR")" ]

# This one never mends it, so the tool gives up and keeps the text.
echo 'grep -q OOPS "$1" || echo OOPS >> "$1"' > editor.sh
cp panel.bin before.bin
expect_exit 1 env EDITOR='sh editor.sh' "$PROGRAM" edit panel.bin
cmp panel.bin before.bin
draft=$(sed 's/.*Your text is in //' err)
expect_text "$draft" OOPS

# The draft is resumed once it's mended, but never saved over, even through a link.
expect_exit 1 "$PROGRAM" edit panel.bin --from "$draft"
expect_text err ':17: OOPS'
sed 's/OOPS/0x13/' "$draft" > mended.txt
expect_exit 0 "$PROGRAM" edit panel.bin --from mended.txt
expect_text out 'saved panel.bin'
ln -s mended.txt soft.txt
ln mended.txt hard.txt
for link in soft.txt hard.txt; do
  expect_exit 2 "$PROGRAM" edit panel.bin --from mended.txt -c $link
  expect_text err "can't be both the draft and the comments file"
done

expect_exit 1 env EDITOR=no-such-editor "$PROGRAM" new other.bin
expect_text err 'not saved: the editor exited with 127'
[ ! -e other.bin ]

expect_exit 1 env EDITOR=true "$PROGRAM" new other.bin -c other.txt
expect_text err 'not saved: the text has no entries'
[ ! -e other.bin ]
[ ! -e other.txt ]

# New files follow the umask, and a saved table keeps its mode.
umask 022
echo 'echo 0x11 >> "$1"' > editor.sh
expect_exit 0 env EDITOR='sh editor.sh' "$PROGRAM" new other.bin -c other.txt
[ "$(ls -l other.bin other.txt | grep -c '^-rw-r--r--')" = 2 ]
chmod 640 other.bin
expect_exit 0 env EDITOR='sh editor.sh' "$PROGRAM" edit other.bin
expect_text out 'saved other.bin'
ls -l other.bin | grep -q '^-rw-r-----'

expect_exit 2 "$PROGRAM" show missing
expect_text err 'no such file or folder'

expect_exit 0 "$PROGRAM" --help
expect_text out usage
