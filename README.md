# cleanpages

Hundreds of workers can share one preloaded memory image, but each gets a private copy of any page that it changes. `cleanpages` rearranges the image so that pointer fixes and later writes touch few pages. It clusters objects by who writes them, moves often-written fields out of their objects where you allow it, and compares the memory that the whole fleet needs. If the new arrangement isn't smaller, you get the original back.

    cleanpages arrange IMAGE TRACES... --out FOLDER    writes the better image to a new folder
    cleanpages replay IMAGE TRACES...                  only counts the pages

It exits with 1 for a mistake in the input, 2 for a wrong argument or an unreadable file, and 3 if it can't write.

## Try it

    stet build -o tmp/cleanpages
    python3 example/make_sample.py tmp/sample
    tmp/cleanpages arrange tmp/sample/heap tmp/sample/*.trace --out tmp/sample/arranged

```
                            workers  original   proposed
pages with pointer fixes                  783         37
private pages of each api       150       794         49
private pages of each cron       10       659         11
private pages of each mail       40       794         48
private pages of each web       300       796         52
private pages in all            500    396250      24980
shared pages                              904        911
total pages                            397154      25891
private memory                        1.5 GiB   97.6 MiB
total memory                          1.5 GiB  101.1 MiB

Rearranged the image, with 11,768 fields separated. It saves 1.4 GiB (93.4%).
```

A million objects (179 MB) with 2.4 million writes take under 3 seconds and 900 MB on four cores.

## The files

An image is a folder. Its `image.bin` has the bytes that workers map, and its `image.map` says what's in them. The output is a folder of the same kind. Numbers are decimal or `0x` hex, `#` begins a comment, and indentation doesn't matter.

    image base 0x10000 page 4096
    object queue at 0 size 32 align 8
      pointer 8
      pointer 16 end
      movable 0 size 4 align 4
    object slots at 32 size 64 align 16

- `image` comes first. `base` is the address of the first byte, as the image's pointers have it. It's a nonzero multiple of the page size, which is a power of two up to 2^30.
- `object` gives a name and a position in `image.bin`. Its alignment is a power of two, up to the page size.
- `pointer OFFSET` marks 8 little-endian bytes of the object above. They hold 0, or the address of any byte of an object. With `end`, they hold the address just past that byte, so the end of an array isn't mistaken for the next object.
- `movable OFFSET` marks a field that may leave its object, because the workers' code finds it through the map. It may contain whole pointers. If it has left, its line ends in `at POSITION`, and its old bytes are unused.
- List an object's pointers in order of offset, and its movable fields too.

A trace file has one or more kinds of worker. Each has a count, and the writes that one such worker makes, as an object, an offset and a size. So the same traces fit any arrangement.

    worker web 300
    write queue 0 4
    worker cron 10 no-fixes
    write slots 8 16

Each worker also fixes every pointer that isn't null, unless it's marked `no-fixes`. For several samples of one kind, give each its own name and a share of the count.

## How it arranges

It finds who writes each object and field (src/writers.stet), and separates the fields that are worth it (splitting). Pieces with the same writers are packed into blocks (blocks, pool), and like blocks go side by side (ordering). A block skips to a new page where that saves one (chain), and a large object slides so that its written bytes cover the fewest pages (spans). Objects that nobody writes fill the gaps. This is a heuristic, so a better arrangement may exist.

## What's checked

**Proved**
- Given the writes and the layout, each worker's count is exactly the number of pages that have a byte it fixes or writes, including where a write crosses pages. The fleet's count is their sum, and the shared count is the fewest pages that hold the image. Turning the files into those writes, and printing the counts, are only tested.
- The original is chosen unless the proposal has fewer shared and private pages in all. The counts that are compared are those of the original's layout and of the new image's. Saving the chosen image is only tested.

**Checked on every run,** before anything is saved: in the new image's bytes, every object has the same values, every pointer leads to the same byte of the same object, every alignment holds, and nothing overlaps. The check itself is only tested.

**Only tested**
- Whole runs on generated images agree with a byte-by-byte model, in values, links, alignment, which fields may move, page counts, and the exact copy of a kept original.
- Linux copies exactly the reported number of pages when the sample's traces are played on a private mapping (test/kernel.py).
- The output appears whole or not at all, despite a kill, a power cut, a failing disk or a second run, and replaces nothing.
- The arrangements are good ones.
