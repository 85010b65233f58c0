#!/usr/bin/env python3
# Gives the built program, $PROGRAM, a long text of settings for random fields. It has to save the
# same table and comments as for the hex from a model, which is written from README.md, and
# show the same values as the model.
import os
import random
import subprocess
from pathlib import Path

LABELS = ["on", "On", "off", "0", "1", "2", "0x1", "?", "a=b", "é"]


class Field:
    def __init__(self, name):
        size = random.choice([1, 1, 2, 3, 8])
        self.name = name
        self.last = random.choice([size - 1, size, size + 2, 254])
        self.first = self.last - size + 1
        self.low, self.high = sorted(random.randrange(size * 8) for _ in range(2))
        if random.random() < 0.2:
            self.low, self.high = 0, size * 8 - 1
        self.largest = 2 ** (self.high - self.low + 1) - 1
        self.labels = {self.random_value(): random.choice(LABELS) for _ in range(4)}

    def random_value(self):
        return random.choice([0, 1, self.largest, random.randint(0, self.largest)])

    def line(self):
        place = f"bytes {self.first}-{self.last} bits {self.high}-{self.low}"
        labels = " ".join(f"{value}={label}" for value, label in self.labels.items())
        return f"field {self.name} {place} {labels}"

    def random_word(self):
        number = self.largest + 1 if random.random() < 0.02 else self.random_value()
        label = random.choice(LABELS if random.random() < 0.1 else list(self.labels.values()))
        return random.choice([str(number), hex(number), label])

    # Returns None if the word is an error.
    def value_of(self, word):
        labeled = [value for value, label in self.labels.items() if label == word]
        if labeled:
            return labeled[0] if len(labeled) == 1 else None
        number = int(word, 0) if word[0].isdigit() else None
        return number if number is not None and number <= self.largest else None

    def written(self, payload, value):
        grown = payload.ljust(self.last + 1, b"\0")
        shift = (len(grown) - 1 - self.last) * 8 + self.low
        number = int.from_bytes(grown, "big")
        number += (value - (number >> shift) % (self.largest + 1)) << shift
        return number.to_bytes(len(grown), "big")

    def shown(self, payload):
        if len(payload) <= self.last:
            return "?"
        number = int.from_bytes(payload[self.first : self.last + 1], "big")
        value = (number >> self.low) & self.largest
        if value in self.labels:
            return self.labels[value]
        forms = [str(value), *(f"0x{'0' * zeros}{value:x}" for zeros in range(len(self.labels)))]
        return next(form for form in forms if form not in self.labels.values())


def save(name, lines):
    Path(f"{name}.txt").write_text("\n".join(lines), encoding="utf-8")
    options = ["--from", f"{name}.txt", "-d", "fields.dict", "-c", f"{name}.kept"]
    command = [os.environ["PROGRAM"], "new", f"{name}.bin", *options]
    return subprocess.run(command, capture_output=True, encoding="utf-8")


random.seed(1)
commands = [[Field(name) for name in ["a", "A", "ab", "end"]] for _ in range(256)]
dictionary = []
for code, fields in enumerate(commands):
    dictionary += [f"command {code:#x} C{code}", *(field.line() for field in fields)]
Path("fields.dict").write_text("\n".join(dictionary), encoding="utf-8")

valid, as_hex, as_shown, wrong, wrong_words = [], [], [], [], []
for _ in range(100_000):
    code = random.randrange(256)
    payload = random.randbytes(random.choice([0, 1, 2, 5, 12, 255]))
    line = f"{random.choice([f'C{code}', hex(code)])} {payload.hex(' ')}"
    errors_before = len(wrong_words)
    for field in random.choices(commands[code], k=random.randrange(5)):
        word = field.random_word()
        line += f" {field.name}={word}"
        value = field.value_of(word)
        if value is None:
            wrong_words.append(f"{field.name}={word}")
        else:
            payload = field.written(payload, value)

    if len(wrong_words) > errors_before:
        wrong.append(line)
    else:
        valid.append(line)
        as_hex.append(f"{code:#x} {payload.hex(' ')}")
        decoded = [f"{field.name}={field.shown(payload)}" for field in commands[code]]
        as_shown.append(" ".join(decoded))

assert len(valid) > 50_000 and len(wrong) > 10_000
assert save("settings", valid).stdout == "saved settings.bin\n"
assert save("hex", as_hex).stdout == "saved hex.bin\n"
assert Path("settings.bin").read_bytes() == Path("hex.bin").read_bytes()
assert Path("settings.kept").read_bytes() == Path("hex.kept").read_bytes()

show = [os.environ["PROGRAM"], "show", "hex.bin", "-d", "fields.dict"]
shown = subprocess.run(show, capture_output=True, encoding="utf-8").stdout
assert [line.split("[")[1][:-1] for line in shown.splitlines()] == as_shown
assert "=0x0 " in shown and "=0x01 " in shown  # Neither is a label, so both rules were reached.

refused = save("wrong", wrong)
named = [line.split("`")[1] for line in refused.stderr.splitlines() if line.startswith("  error: ")]
assert refused.returncode == 1 and named == wrong_words and not Path("wrong.bin").exists()
