#!/usr/bin/env python3
# Edits a table of several megabytes with the built program, $PROGRAM, and compares the bytes with
# those from an encoder that's written from README.md.
import os
import random
import subprocess
from pathlib import Path

DICTIONARY = Path(__file__).resolve().parent.parent / "example" / "panel.dict"


def escaped(values):
    return b"".join(bytes([0xFD, v - 0x20] if v >= 0xFD else [v]) for v in values)


def table(entries):
    covered = b"".join(entries) + b"\xfe"
    return covered + escaped([-sum(covered) % 256])


def random_entry():
    if random.random() < 0.2:
        return b"\xff" + escaped(random.randint(1, 65535).to_bytes(2, "big"))
    payload = random.randbytes(random.choice([0, 1, 2, 4, 16, 255]))
    return escaped([random.randrange(256), len(payload), *payload])


def run(action, *options):
    environment = {**os.environ, "VISUAL": "sh editor.sh", "TMPDIR": os.getcwd()}
    command = [os.environ["PROGRAM"], action, "large.bin", "-d", DICTIONARY, "-c", "large.txt", *options]
    return subprocess.run(command, env=environment, capture_output=True, text=True)


def edit(script):
    Path("editor.sh").write_text(script)
    ended = run("edit")
    ended.check_returncode()
    return ended.stdout


random.seed(1)
entries = [random_entry() for _ in range(100_000)]
Path("large.bin").write_bytes(table(entries))

assert edit("") == "large.bin is unchanged\n"
assert Path("large.bin").read_bytes() == table(entries)

# First this breaks every entry. When it's reopened, it mends them and reverses their order.
assert edit("""
set -e
if grep -q '^!!' "$1"; then
  [ "$(grep -c '^!! error: `X' "$1")" = 100000 ]
  sed -n 's/^X//p' "$1" | tac > edited
else
  sed '/^#/!s/^/X/' "$1" > edited
fi
cat edited > "$1"
""") == "saved large.bin\n"
assert Path("large.bin").read_bytes() == table(entries[::-1])


# The same from a draft: first with every entry broken, and then as the table began.
def resume(lines):
    Path("draft.txt").write_text("\n".join(lines))
    return run("edit", "--from", "draft.txt")


lines = run("show").stdout.splitlines()[::-1]
refused = resume("X" + line for line in lines)
assert refused.returncode == 1 and refused.stderr.count("\n  error: `X") == 100_000
assert resume(lines).stdout == "saved large.bin\n"
assert Path("large.bin").read_bytes() == table(entries)

# Every line gets a comment. They can all move, but none can be left out.
notes = [f"# note {n}" for n in range(len(lines))]
assert resume(map(str.__add__, lines, notes)).stdout == "large.bin is unchanged\n"
assert resume(lines + notes[::-1]).stdout == "large.bin is unchanged\n"
refused = resume(lines + notes[1:])
assert refused.returncode == 2 and refused.stderr.endswith("`note 0`\n")
