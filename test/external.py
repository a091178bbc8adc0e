#!/usr/bin/env python3
"""Arranges a million objects that each have an external pointer. It checks each pointer's bytes in
the new image, and counts the pages that have them in both."""
import os
import random
import subprocess

BASE, PAGE, COUNT, SIZE, OFFSET = 0x10000, 4096, 1_000_000, 60, 12
rng = random.Random(1)

# Some are null, and some are just below the image. Only a few can't leave their objects.
addresses = [
    rng.choice([0, rng.randrange(BASE), rng.getrandbits(64)]).to_bytes(8, "little")
    for _ in range(COUNT)
]

os.mkdir("heap")
with open("heap/image.bin", "wb") as image, open("heap/image.map", "w") as lines:
    lines.write(f"image base {BASE} page {PAGE}\n")
    for i, address in enumerate(addresses):
        image.write(b"a" * OFFSET + address + b"z" * (SIZE - OFFSET - 8))
        lines.write(f"object o{i} at {i * SIZE} size {SIZE} align 4\npointer {OFFSET} external\n")
        if i % 10:
            lines.write(f"movable {OFFSET} size 8 align 4\n")
with open("fleet.trace", "w") as out:
    out.write("worker web 100\nworker cron 5 no-fixes\n")


def fixed_pages(folder):
    """Checks that the image has every address, and counts the pages of those that aren't null."""
    positions, marks = [], 0
    for words in map(str.split, open(f"{folder}/image.map")):
        if words[0] == "object":
            positions.append(int(words[3]) + OFFSET)
        elif words[0] == "movable" and "at" in words:
            positions[-1] = int(words[-1])
        marks += words == ["pointer", str(OFFSET), "external"]

    image = open(f"{folder}/image.bin", "rb").read()
    assert marks == COUNT and [image[at : at + 8] for at in positions] == addresses
    live = (at for at, address in zip(positions, addresses) if any(address))
    return len({byte // PAGE for at in live for byte in (at, at + 7)})


command = [os.environ["PROGRAM"], "arrange", "heap", "fleet.trace", "--out", "new"]
report = subprocess.run(command, check=True, stdout=subprocess.PIPE, text=True).stdout
before, after = fixed_pages("heap"), fixed_pages("new")
assert [[int(word) for word in row.split()[-2:]] for row in report.splitlines()[1:4]] == [
    [before, after],  # The fixes.
    [before, after],  # A web worker.
    [0, 0],  # A cron worker.
], report

# That's no more than the fields and the other objects fill, if their pointers aren't null.
filled = sum(8 if i % 10 else SIZE for i, address in enumerate(addresses) if any(address))
assert after == -(-filled // PAGE), report
