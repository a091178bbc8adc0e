# Reviews

## 2027-01-09, of c95c848

Two bugs. Both need the image to be replaced while a run is reading its input.

### 1. If the image is swapped as a run starts, the output has one image's map and the other's bytes

Here `v1` and `v2` are both sound, and in both, object `oN` holds the number N. Only their order differs. The link `live` goes from one to the other in a single rename, as it would in a deploy.

```python
import os, struct, subprocess, time
ids = range(1_000_000)
for folder, order in ("v1", ids), ("v2", ids[::-1]):
    os.mkdir(folder)
    lines = (f"object o{n} at {8 * i} size 8 align 8\n" for i, n in enumerate(order))
    open(f"{folder}/image.map", "w").write("image base 0x10000 page 4096\n" + "".join(lines))
    open(f"{folder}/image.bin", "wb").write(struct.pack("<1000000Q", *order))
open("t", "w").write("worker w 10\n" + "".join(f"write o{n} 0 8\n" for n in ids[::100]))
os.symlink("v1", "live"); os.symlink("v2", "next")
run = subprocess.Popen("cleanpages arrange live t --out new".split())
time.sleep(0.006); os.rename("next", "live"); run.wait()
```

- **Right answer:** an arrangement of `v1` or of `v2`, so that `o7` holds 7, or else a refusal. SPEC.md says that all objects keep their values, as does rule 1 of NOTES.md.
- **What it did:** it printed `Rearranged the image`, gave no warning and exited with 0. `o7` holds 999992, and all million objects have the wrong value, in five runs of five. Renaming real folders does the same.
- **How likely:** with this map, a swap from 2 to 12 ms after the start did it, and one at 0 or from 16 ms on didn't. These images have no pointers. A mixed pair that has some would be refused only if one then led to no object or broke another rule.

### 2. If a private image is replaced by an open one during a run, anyone can read the private one's copy

```sh
umask 022; mkdir -m 700 heap; mkdir next; printf 'secret!!' > heap/image.bin; printf 'public!!' > next/image.bin
printf 'image base 0x10000 page 4096\nobject a at 0 size 8 align 8\n' | tee heap/image.map > next/image.map
chmod 600 heap/*
(sleep 1; mv heap old; mv next heap; echo 'worker w 1') | cleanpages arrange heap /dev/stdin --out new
```

- **Right answer:** `secret!!` in files of mode 600, or a refusal. NOTES.md says that others may read the new files only as they may both of the original's, and those were never open to anyone.
- **What it did:** `new/image.bin` holds `secret!!` with mode 644, in a folder of mode 755, with no warning. A rearranged image gets the same modes.
- **How likely:** the swap can come at any time while the traces are being read.

### For the owner to decide

I saw each of these. None breaks a rule, and most are named in README.md or NOTES.md, but each could hurt a user. All exit with 0 and no warning.

- **A map that's cut short can pass for a whole one.** With its last line, `pointer 0`, lost, that pointer kept its old address though its target had moved. Should a map have a closing line?
- **An ordinary pointer that's marked `external` by mistake goes stale** in the same way. It held 0x11000, an object's address, and still did after that object moved to 0x10008. Should an external address inside the image get a warning?
- **A bare `end` gets no warning if its start is in another object.** An empty array's start and end both held 0x10008, and came out as 0x10018 and 0x10008, a length of -16. `end of` can't name such a start either.
- **A pointer to an object's first byte doesn't keep a movable field there.** The field left, and code that meant the field and not the object would read 0 through that pointer.
- **`--check a b c` checks only on `a`,** and makes samples of `b` and `c`. So `--check unseen/*.trace` plans for the very traces that were held back, unless their names clash with the samples'. Only the report's rows show it.
- **The table of separated fields can cost more than the saving.** With one worker that writes a movable 4-byte field in each of 100,000 objects of 12 bytes, the report says `It saves 388.0 KiB`. A table with 8 bytes a field would take 781 KiB.
- **Two ways that others gain the right to read.** An image of mode 644 under a folder of mode 700 came out readable by all. One of mode 640 became readable by a user whom the output's parent names in its default access list.
- **Clustering falls off with many traces.** Each of 1,000 kinds writes its own 64 objects of 64 bytes, and the kinds are interleaved. The best is 2,000 total pages, and the proposal has 30,320, down from 65,000. With 64 kinds it finds the best.
- **Many traces that each write a whole table of movable fields take much memory.** 1,000 kinds that each have `write t 0 1600000`, where `t` has 100,000 movable fields, took 22 s and 10 GB to arrange, and 100 kinds took 1 GB. Without the `movable` lines, 1,000 take 14 MB, for the same totals.

### What else was tried, and was right

- 9,000 runs of `arrange` agreed with a byte-by-byte model of my own, in values, links, alignment, pinned fields, page counts, the verdict and the copy of a kept original. Each of 3,000 images was arranged three times in a row. They had every kind of pointer, likely bytes, check traces, pages from 1 byte to 2 MiB, a base up to 2^56, up to 130 traces, counts from 0 to 2^32 - 1, objects named like keywords, CR LF, comments and hex.
- Large input: a 5 GiB image (27 s, 12 GB), a million objects with 64 traces and pages up to 1 GiB (13 s), one object with 4 million pointers (5 s), 20,000 trace files, 300,000 kinds, and 45,000 different sizes.
- Files: traces from pipes and from a writer that stalls for 40 s, a trace given twice, the report piped back in, a short `image.bin`, and links to the image, in it and at the output. Also an output inside the image or with a 250-byte name, a file size limit, three runs with one output, and a kill while saving and then a second run.
- Not tried: running as anyone but root. So the modes and access lists above were read from the files.

## 2027-01-09, of 99f5349

A second look at the same code, so the two bugs above are still open. I found two more, and both are milder. The images and counts are right, but a large saving is missed, because fields that every worker writes aren't separated.

SPEC.md says that the command "separates frequently changed fields where the layout permits". README.md does call the planner a heuristic, so the owner may accept these. I count them since nothing is separated at all, and the program finds the saving itself after a small change to the map.

### 3. Counters that each have a cache line aren't separated, so the fleet needs nearly 8 times the memory

```sh
mkdir heap; truncate -s 6400000 heap/image.bin
echo 'image base 0x10000 page 4096' > heap/image.map; echo 'worker web 300' > t
for i in $(seq 0 99999); do
  echo "object c$i at $((64 * i)) size 8 align 64"; echo 'movable 0 size 8 align 8'; echo "write c$i 0 8" >&3
done >> heap/image.map 3>> t
cleanpages arrange heap t --out new
```

- **Right answer:** the 100,000 counters are separated, for about 60,558 total pages (236.6 MiB). They're all movable, and no pointer leads into them. The program gives just that if each object has `size 64`. With the sizes put back to 8, `replay` accepts that image and counts the same pages.
- **What it did:** `Kept the original`, at 470,463 pages (1.8 GiB).
- **How likely:** I saw it only with objects that are smaller than their alignment. With 400 counters at `align 4096` it keeps 120,400 pages, and with `size 16` it finds 701.

### 4. Marking a table's fields as movable loses the whole saving on other objects

Each entry of the table has a pointer and a counter. Beside it are 6,000 objects with a movable reference count. The two maps differ only in whether the table's counters are movable too.

```python
import os, subprocess
writes = [f"write table {i} 8\n" for i in range(8, 1600000, 16)] + [f"write o{i} 0 4\n" for i in range(6000)]
open("t", "w").write("worker web 300\n" + "".join(writes))
small = "".join(f"object o{i} at {1600000 + 128 * i} size 128 align 8\nmovable 0 size 4 align 4\n" for i in range(6000))
for folder, mark in ("plain", ""), ("marked", "movable {} size 8 align 8\n"):
    os.mkdir(folder)
    table = "".join(f"pointer {i} external\n" + mark.format(i + 8) for i in range(0, 1600000, 16))
    open(f"{folder}/image.map", "w").write("image base 0x10000 page 4096\nobject table at 0 size 1600000 align 8\n" + table + small)
    open(f"{folder}/image.bin", "wb").write(b"\1" * 2368000)
    subprocess.run(f"cleanpages arrange {folder} t --out {folder}.new".split())
```

- **Right answer:** both get the 6,000 reference counts separated, for about 119,684 total pages. `movable` only says that a field may leave, so any arrangement of `plain` suits `marked` too.
- **What it did:** `plain` saves 213.3 MiB (31.3%). For `marked` it printed `Kept the original`, at 174,279 pages.

### For the owner to decide

I saw each of these, and none breaks a rule. Only the last gives an error, and none gives a warning.

- **A movable field can leave the middle of an array that has a start and an `end of`.** An array in a large object held 1, 2, 3, and its second slot was movable. Code that walks from the start to the end now reads 1, 0, 3. Should such an array keep its fields in place?
- **An image is rearranged even if its worst case gets much worse.** One saved 0.4% on the samples, while its worst total went from 213,899 pages to 262,499. That's within the rules, and the table shows it, but the last line speaks only of the saving.
- **A trace that's cut short passes for a whole one,** as a map does. One that ended at `worker x 3` gave that kind 3 workers and no writes.
- **In a trace whose lines end in CR alone, a comment hides the rest of the file.** `worker w 1 # x`, a CR and a `write` line gave 0 private pages.
- **A map's comments are lost** when its image is rearranged.
- **20,000 traces of a 1 GiB image took 101 s** with `likely` lines and as many check traces, though each trace had only 10 writes. README.md names this cost, and gives half a minute for the samples alone.
- **An image that's too big for memory ends with `stopped: Memory` and exit code 102,** which README.md doesn't list. Mine was a sparse file of 1 TiB with 16 KiB of objects, given to `replay`.

### What else was tried, and was right

- 6,000 generated heaps, each compared with a plain sort by writers, with and without separating every written field. That's how I found bug 3. In the 3,000 whose sizes were multiples of their alignments, the result never had over twice the pages of the better sort. In all 6,000, the report's memory rows, saving, percentage and count of separated fields agreed with its page counts and the new map.
- Large input: a map of 4.4 GB with a trace of 2.2 GB (28 s, 14 GB), a million objects that are each larger than a page (17 s), 156,000 pairs of size and alignment, a million `likely` lines in one object, and 500,000 doubtful ends.
- Arguments and text: each spelling of the options, `-` and empty paths, names that aren't UTF-8, `..` after a link, a byte order mark, NULs, escape codes in names, and numbers past their limits.
- Files: a pipe that stalls for 400 s, a pipe as `image.bin` (refused), an image that's overwritten in place or removed while the traces are read, closed and full outputs, 16 file descriptors, and six runs at once with 255-byte output names. A user's own folder or link called `.partial-tree-of-NAME` was left alone.
- Permissions: 45 mixes of modes and umask, and a set-group-id parent. Also unreadable files, unlistable folders and unwritable parents, as root without its right to ignore modes. I didn't run as another user.
