"""Makes up an interpreter's preloaded heap, and traces for 500 workers of four kinds.

usage: make_sample.py FOLDER [OBJECT_COUNT] [--likely]

It writes FOLDER/heap/ and FOLDER/KIND.trace. With --likely, the map marks each reference count and
cache as likely, and FOLDER/unseen/KIND.trace has other workers of the same kinds.
"""
import os
import random
import struct
import sys

BASE = 0x7000_0000_0000

# Each kind's name, its line in a trace, and the share of the modules that it uses.
KINDS = [("web", "300", 0.3), ("api", "150", 0.2), ("mail", "40", 0.1), ("cron", "10 no-fixes", 0.05)]
MODULE_COUNT = 100


def make_shape(rng):
    """Returns an object's type, size, alignment, pointer offsets and movable (offset, size)s."""
    roll = rng.random()
    if roll < 0.5:
        return "string", 16 + rng.randrange(200), 8, [], [(0, 4)]
    if roll < 0.75:
        return "code", 16 * rng.randrange(4, 40), 16, [8], [(0, 4), (8, 8)]
    if roll < 0.95:
        items = rng.randrange(1, 5)
        return "tuple", 8 + 8 * items, 8, list(range(8, 8 + 8 * items, 8)), []
    if roll < 0.999:
        return "cache", 64, 64, [], []
    return "table", rng.randrange(5000, 40000), 8, [], []


def make_heap(rng, count, folder, marks_likely):
    objects, end = [], 0
    for number in range(count):
        kind, size, align, pointers, movable = make_shape(rng)
        start = -(-end // align) * align
        objects.append((f"{kind}{number}", start, size, align, pointers, movable))
        end = start + size

    image = bytearray(end)
    with open(f"{folder}/image.map", "w") as out:
        out.write(f"image base {BASE:#x} page 4096\n")
        for name, start, size, align, pointers, movable in objects:
            out.write(f"object {name} at {start} size {size} align {align}\n")
            image[start : start + size] = rng.randbytes(size)
            for offset in pointers:
                address = BASE + rng.choice(objects)[1] if rng.random() < 0.9 else 0
                struct.pack_into("<Q", image, start + offset, address)
                out.write(f"  pointer {offset}\n")
            for offset, width in movable:
                out.write(f"  movable {offset} size {width} align {width}\n")
            if marks_likely and not name.startswith("table"):
                out.write(f"  likely 0 size {size if name.startswith('cache') else 4}\n")

    with open(f"{folder}/image.bin", "wb") as out:
        out.write(image)
    return objects


def make_trace(rng, objects, modules, path, header, share):
    used = {module for module in range(MODULE_COUNT) if module < 5 or rng.random() < share}
    touched = [thing for thing, module in zip(objects, modules) if module in used]
    with open(path, "w") as out:
        out.write(f"worker {header}\n")
        for name, _, size, *_ in rng.choices(touched, k=3 * len(touched)):
            if name.startswith("cache"):
                out.write(f"write {name} 0 64\n")
            elif name.startswith("table"):
                out.write(f"write {name} {size // 3} 3000\n")
            else:
                out.write(f"write {name} 0 4\n")  # Its reference count.


def main(folder, count="20000", marks_likely=False):
    rng = random.Random(1)
    os.makedirs(f"{folder}/heap")
    objects = make_heap(rng, int(count), f"{folder}/heap", marks_likely)
    modules = [rng.randrange(MODULE_COUNT) for _ in objects]
    for place in [folder, f"{folder}/unseen"] if marks_likely else [folder]:
        os.makedirs(place, exist_ok=True)
        for name, workers, share in KINDS:
            make_trace(rng, objects, modules, f"{place}/{name}.trace", f"{name} {workers}", share)


if __name__ == "__main__":
    operands = [word for word in sys.argv[1:] if word != "--likely"]
    main(*operands, marks_likely="--likely" in sys.argv)
