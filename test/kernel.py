#!/usr/bin/env python3
"""Has Linux check the page counts: maps each image privately, acts as each kind of worker, and asks
the kernel how many pages it copied. It also compares every object in the two images."""
import ctypes
import glob
import mmap
import os
import struct
import subprocess
import sys

PAGE = 4096


class Image:
    def __init__(self, folder):
        self.path = f"{folder}/image.bin"
        self.bytes = open(self.path, "rb").read()
        self.places, self.pointers = {}, {}  # By name: where each byte is, and pointers' offsets.
        self.names_by_address = {0: None}
        for words in map(str.split, open(f"{folder}/image.map")):
            if words[0] == "image":
                self.base = int(words[2], 0)
            elif words[0] == "object":
                name, start, size, align = words[1], int(words[3]), int(words[5]), int(words[7])
                assert start % align == 0
                self.places[name], self.pointers[name] = list(range(start, start + size)), []
                self.names_by_address[self.base + start] = name
            elif words[0] == "pointer":
                self.pointers[name].append(int(words[1]))
            elif "at" in words:
                offset, size, align, start = (int(word) for word in words[1::2])
                assert start % align == 0
                self.places[name][offset : offset + size] = range(start, start + size)

    def meaning(self, name):
        value, targets = bytearray(self.bytes[at] for at in self.places[name]), []
        for offset in self.pointers[name]:
            targets.append(self.names_by_address[struct.unpack_from("<Q", value, offset)[0]])
            value[offset : offset + 8] = bytes(8)
        return value, targets

    def pages_copied(self, header, writes):
        with open(self.path, "rb") as file:
            memory = mmap.mmap(file.fileno(), 0, access=mmap.ACCESS_COPY)
        address = ctypes.addressof(ctypes.c_char.from_buffer(memory))
        if "no-fixes" not in header:
            for name, offsets in self.pointers.items():
                for at in (self.places[name][offset] for offset in offsets):
                    (pointer,) = struct.unpack_from("<Q", memory, at)
                    if pointer:
                        struct.pack_into("<Q", memory, at, pointer - self.base + address)
        for _, name, offset, size in writes:
            for at in self.places[name][int(offset) : int(offset) + int(size)]:
                memory[at] ^= 1

        mapping = open("/proc/self/smaps").read().split(f"\n{address:08x}-")[1]
        return int(mapping.split("Anonymous:")[1].split()[0]) * 1024 // PAGE


if mmap.PAGESIZE != PAGE or not os.path.exists("/proc/self/smaps"):
    open(os.environ["SKIP_FILE"], "w").write("it needs Linux with pages of 4 KiB")
    sys.exit()

project = os.path.dirname(os.path.dirname(os.path.abspath(__file__)))
subprocess.run([sys.executable, f"{project}/example/make_sample.py", ".", "10000"], check=True)
traces = sorted(glob.glob("*.trace"))
command = [os.environ["PROGRAM"], "arrange", "heap", *traces, "--out", "new"]
os.chmod("heap/image.bin", 0o600)
report = subprocess.run(command, check=True, stdout=subprocess.PIPE, text=True).stdout
assert os.stat("new/image.bin").st_mode & 0o777 == 0o600, "a private image has to stay private"

before, after = Image("heap"), Image("new")
assert list(before.places) == list(after.places) and before.bytes != after.bytes
for name in before.places:
    assert before.meaning(name) == after.meaning(name), name

for trace in traces:
    header, *writes = map(str.split, open(trace))
    row = report.split(f"private pages of each {header[1]} ")[1].split()
    copied = [image.pages_copied(header, writes) for image in (before, after)]
    assert copied == [int(row[1]), int(row[2])], f"Linux copied {copied} for {trace}:\n{report}"
    assert copied[1] * 4 < copied[0], report
