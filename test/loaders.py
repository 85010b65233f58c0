#!/usr/bin/env python3
# Gives the built program, $PROGRAM, random descriptions and the largest slot, and compares its
# tables with those from an encoder that's written from README.md.
import functools
import operator
import os
import random
import subprocess
from pathlib import Path
from types import SimpleNamespace

LARGEST_SLOT = 16_777_216


def run(*arguments):
    Path("new.bin").unlink(missing_ok=True)
    command = [os.environ["PROGRAM"], *arguments, "-l", "my.loader"]
    return subprocess.run(command, capture_output=True, text=True)


# The remainder of the message, with a zero byte after it, divided by x^8 + x^2 + x + 1.
def crc8(data):
    remainders = list(range(1 << 16))
    for bit in reversed(range(8)):
        remainders = [n ^ (0x107 << bit) if n >> (8 + bit) else n for n in remainders]
    return functools.reduce(lambda rest, byte: remainders[rest << 8 | byte], data + b"\0", 0)


CHECKSUMS = {
    "sum": lambda data: -sum(data) % 256,
    "xor": lambda data: functools.reduce(operator.xor, data),
    "crc8": crc8,
}
ESCAPES = {"minus": lambda value, by: (value - by) % 256, "xor": operator.xor}


def random_loader():
    reserved = random.sample(random.choice([range(8), range(256)]), 3)
    how, by = random.choice(list(ESCAPES)), random.randrange(256)
    followers = {value: ESCAPES[how](value, by) for value in reserved}
    if set(followers.values()) & set(reserved):
        return random_loader()
    count_size, order = random.choice([(1, ""), (2, "big"), (2, "little")])
    unit = random.choice([1, 10, 257, 1000])
    most = min((256**count_size - 1) * unit, 65535)
    max_delay, max_payload = random.choice([most, random.randint(unit, most)]), random.choice([0, 4, 255])
    checksum, pad = random.choice(list(CHECKSUMS)), random.choice([0, *reserved])
    return SimpleNamespace(**locals())


def describe(loader, slot):
    lines = [f"{name} {hex(byte)}" for name, byte in zip(["marker", "end", "escape"], loader.reserved)]
    lines += [
        f"escape_by {loader.how} {loader.by}",
        f"delay_bytes {loader.count_size} {loader.order}",
        f"delay_unit {loader.unit}",
        f"max_delay {loader.max_delay}" if loader.max_delay < loader.most else "",
        f"max_payload {loader.max_payload}",
        f"checksum {loader.checksum}",
        f"slot {slot} pad {loader.pad}" if slot else "",
    ]
    random.shuffle(lines)
    Path("my.loader").write_text("\n".join(lines))


def escaped(values, loader):
    escape = loader.reserved[2]
    return bytes(b for v in values for b in ([escape, loader.followers[v]] if v in loader.followers else [v]))


# Returns an entry's line, as `show` prints it, and its bytes.
def random_entry(loader):
    if random.random() < 0.3:
        most = loader.max_delay // loader.unit
        count = random.choice([1, most, random.randint(1, most)])
        stored = escaped(count.to_bytes(loader.count_size, loader.order or "big"), loader)
        return f"delay     {count * loader.unit} ms\n", bytes(loader.reserved[:1]) + stored
    size = random.choice([0, loader.max_payload])
    code, *payload = (random.choice([random.randrange(256), *loader.reserved]) for _ in range(size + 1))
    line = f"0x{code:02x}      {bytes(payload).hex(' ')}".rstrip()
    return line + "\n", escaped([code, size, *payload], loader)


def check(loader, entries, slots_for):
    text = "".join(line for line, _ in entries)
    covered = b"".join(stored for _, stored in entries) + bytes([loader.reserved[1]])
    table = covered + escaped([CHECKSUMS[loader.checksum](covered)], loader)
    Path("draft.txt").write_text(text)
    for slot in slots_for(len(table)):
        describe(loader, slot)
        ended = run("new", "new.bin", "--from", "draft.txt")
        if slot and slot < len(table):
            assert ended.returncode == 1 and not Path("new.bin").exists()
            assert ended.stderr.startswith(f"draft.txt:{len(entries)}: ")
            assert f" {len(table) - slot} byte" in ended.stderr and "slot" in ended.stderr
            continue
        assert ended.returncode == 0, ended.stderr
        assert Path("new.bin").read_bytes() == table.ljust(slot or 0, bytes([loader.pad]))
        Path("new.bin").replace("saved.bin")
        assert run("show", "saved.bin").stdout == text


random.seed(1)
for _ in range(150):
    loader = random_loader()
    entries = [random_entry(loader) for _ in range(random.randint(1, 12))]
    check(loader, entries, lambda size: [None, size - 1, size, size + 3])

# This table nearly fills the largest slot.
loader.max_payload, loader.checksum = 255, "crc8"
entries = [random_entry(loader) for _ in range(100)]
entries *= (LARGEST_SLOT - 3) // sum(len(stored) for _, stored in entries)
check(loader, entries, lambda size: [size - 1, LARGEST_SLOT])
