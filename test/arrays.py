#!/usr/bin/env python3
"""Arranges 200,000 arrays, a third of them empty and a third full, and checks each one's length and
storage. One object holds half of them, so any time that grows as its pointers squared shows."""
import os
import struct
import subprocess

BASE, COUNT, CAPACITY = 0x10000, 200_000, 104
IN_TABLE = COUNT // 2
lengths = [(0, 40, CAPACITY)[i % 3] for i in range(COUNT)]

# An array is an end, a start and a limit. This is the object that holds each, and its offset there.
holders = [("table", 24 * i) if i < IN_TABLE else (f"list{i}", 0) for i in range(COUNT)]
sizes = {"table": 24 * IN_TABLE}
for i, (name, _) in enumerate(holders):
    sizes.setdefault(name, 24)
    sizes[f"slots{i}"] = CAPACITY


def expected(i, starts):
    start = BASE + starts[f"slots{i}"]
    return start + lengths[i], start, start + CAPACITY


def arrange(folder, mark):
    """Writes the image with this mark on its ends, arranges it, and returns standard error."""
    starts, lines, size = {}, {}, 0
    for name in sizes:
        starts[name], lines[name] = size, [f"object {name} at {size} size {sizes[name]} align 8\n"]
        size += sizes[name]

    image = bytearray(size)
    for i, (name, at) in enumerate(holders):
        struct.pack_into("<3Q", image, starts[name] + at, *expected(i, starts))
        end = mark.format(at + 8)
        lines[name].append(f"pointer {at} {end}\npointer {at + 8}\npointer {at + 16} {end}\n")

    os.mkdir(folder)
    with open(f"{folder}/image.bin", "wb") as out:
        out.write(image)
    with open(f"{folder}/image.map", "w") as out:
        out.write(f"image base {BASE} page 4096\n")
        out.writelines(line for name in sizes for line in lines[name])

    command = [os.environ["PROGRAM"], "arrange", folder, "web.trace", "--out", f"{folder}.new"]
    run = subprocess.run(command, check=True, capture_output=True, text=True)
    assert "Rearranged" in run.stdout, run.stdout
    return run.stderr


with open("web.trace", "w") as out:
    out.write("worker web 100\n")

assert arrange("named", "end of {}") == ""
new_map = [line.split() for line in open("named.new/image.map")]
new_starts = {words[1]: int(words[3]) for words in new_map if words[0] == "object"}
new_image = open("named.new/image.bin", "rb").read()
for i, (name, at) in enumerate(holders):
    assert struct.unpack_from("<3Q", new_image, new_starts[name] + at) == expected(i, new_starts), i

# The table's storage is contiguous, so the limit of one array there is also the start of the next.
doubtful = lengths.count(0) + (IN_TABLE - 1) + lengths[: IN_TABLE - 1].count(CAPACITY)
(warning,) = arrange("bare", "end").splitlines()
assert f" {doubtful:,} bare ends " in warning and " table+0. " in warning, warning
