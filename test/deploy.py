#!/usr/bin/env python3
"""On a real disk, runs both commands while two images keep changing places, so that a run may see
several deploys. Each run has to use one image, or refuse."""
import ctypes
import os
import subprocess
import threading

RUNS = 150
AT_FDCWD, RENAME_EXCHANGE = -100, 2


def make_image(folder, a, b, data_name):
    """Objects a and b are at these positions. In a mix of two images, a's pointer is null."""
    os.makedirs(folder)
    text = f"image base 0x1000 page 64\nobject a at {a} size 8 align 8\npointer 0 external\n"
    text += f"object b at {b} size 8 align 8\n"
    files = text.encode(), (b"a" * 8).rjust(a + 8, b"\0").ljust(16, b"\0")
    for name, data in zip(["image.map", data_name], files):
        with open(f"{folder}/{name}", "wb") as out:
            out.write(data)
    if data_name != "image.bin":
        os.symlink(data_name, f"{folder}/image.bin")
    return files


def keep_exchanging(first, second, stop):
    rename = ctypes.CDLL(None).renameat2
    while not stop.is_set():
        assert rename(AT_FDCWD, first.encode(), AT_FDCWD, second.encode(), RENAME_EXCHANGE) == 0


def run(*words):
    return subprocess.run([os.environ["PROGRAM"], *words], capture_output=True, text=True)


def check(place, uses_links, data_name):
    images = [make_image(f"{place}/v1", 0, 8, data_name), make_image(f"{place}/v2", 8, 0, data_name)]
    live, other = f"{place}/v1", f"{place}/v2"
    if uses_links:
        live, other = f"{place}/live", f"{place}/next"
        os.symlink("v1", live)
        os.symlink("v2", other)

    undisturbed = run("replay", live, "web.trace")
    assert undisturbed.returncode == 0, undisturbed
    stop = threading.Event()
    deploys = threading.Thread(target=keep_exchanging, args=(live, other, stop), daemon=True)
    deploys.start()
    for number in range(RUNS):
        replayed = run("replay", live, "web.trace")
        assert (replayed.returncode, replayed.stdout) in [(0, undisturbed.stdout), (2, "")], replayed

        out = f"{place}/new{number}"
        arranged = run("arrange", live, "web.trace", "--out", out)
        if arranged.returncode == 0:
            assert tuple(open(f"{out}/image.{end}", "rb").read() for end in ["map", "bin"]) in images
        else:
            assert arranged.returncode == 2 and not os.path.exists(out), arranged

    assert deploys.is_alive(), "this disk can't exchange two names"
    stop.set()
    deploys.join()


with open("web.trace", "w") as trace:
    trace.write("worker web 10\n")
for uses_links in False, True:
    for data_name in "image.bin", "linked.bin":
        check(f"{uses_links}-{data_name}", uses_links, data_name)
