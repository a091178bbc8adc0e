# cleanpages

Hundreds of workers can share one preloaded memory image, but each gets a private copy of any page that it changes. `cleanpages` rearranges the image so that pointer fixes and later writes touch few pages. It clusters objects by who writes them, moves often-written fields out of their objects where you allow it, and compares the memory that the whole fleet needs. If the new arrangement isn't smaller, you get the original back.

    cleanpages arrange IMAGE TRACES... --out FOLDER    writes the better image to a new folder
      [--check FILE]...                                and judges it on other traces too
    cleanpages replay IMAGE TRACES...                  only counts the pages

It exits with 1 for a mistake in the input, 2 for a wrong argument, an unreadable file or an image that's replaced as it's opened, and 3 if it can't write. The report comes last, so the new folder is there even if that can't be printed.

## Try it

    stet build -o tmp/cleanpages
    python3 example/make_sample.py tmp/sample
    tmp/cleanpages arrange tmp/sample/heap tmp/sample/*.trace --out tmp/sample/arranged

```
                            workers  original   proposed
pages with pointer fixes                  783         37
private pages of each api       150       794         49
private pages of each cron       10       659         11
private pages of each mail       40       794         48
private pages of each web       300       796         52
private pages in all            500    396250      24980
shared pages                              904        911
total pages                            397154      25891
private memory                        1.5 GiB   97.6 MiB
total memory                          1.5 GiB  101.1 MiB

Rearranged the image, with 11,768 fields separated. It saves 1.4 GiB (93.4%).
```

A million objects (179 MB) with 2.4 million writes take about 3 seconds and 900 MB on four cores. Each trace adds a pass over the image's pages, so 20,000 traces of a 1 GB image take half a minute.

## Workers that the samples missed

An arrangement fits its samples closely, so other workers of the same kinds may need far more. Mark the bytes that any worker may write with `likely` lines in the map, and hold some traces back for `--check`. This sample has `likely 0 size 4` for each reference count, and marks each cache whole.

    python3 example/make_sample.py tmp/marked --likely
    tmp/cleanpages arrange tmp/marked/heap tmp/marked/*.trace --out tmp/marked/arranged \
      --check tmp/marked/unseen/web.trace --check tmp/marked/unseen/cron.trace

```
                            workers  original   proposed
pages with pointer fixes                  783         37
private pages of each api       150       794         49
private pages of each cron       10       659         11
private pages of each mail       40       794         48
private pages of each web       300       796         52
private pages in all            500    396250      24980
shared pages                              904        918
total pages                            397154      25898
private memory                        1.5 GiB   97.6 MiB
total memory                          1.5 GiB  101.2 MiB
pages with likely writes                  786         57
worst case of each api          150       796         72
worst case of each cron          10       792         60
worst case of each mail          40       795         72
worst case of each web          300       799         74
worst total pages                      399724      37398

check traces                workers   original  proposed
pages with pointer fixes                   783        37
private pages of each web       300        799        75
private pages of each cron       10        677        55
private pages in all            310     246470     23050
shared pages                               904       918
total pages                             247374     23968
private memory                       962.8 MiB  90.0 MiB
total memory                         966.3 MiB  93.6 MiB

Rearranged the image, with 19,478 fields separated. It saves 1.4 GiB (93.4%).
On the check traces it saves 872.7 MiB (90.3%).
```

Without the marks, that unseen web worker would need 587 pages, and not 75. It's over its worst case of 74 because it also writes tables, which aren't marked.

- **The worst case** of a kind is the private pages of a worker that makes its trace's writes and its fixes, and writes every likely byte too. The worst total is the shared pages plus every worker's worst case. Both commands add these rows if the map has a `likely` line, and the other rows count only the traces and fixes. The proposal aims at a small sum of total pages and worst total pages, but the worst case never decides whether the original is kept. So mark the image that you began with, and not one that's already arranged for the same samples.
- **Check traces** are a second fleet, and play no part in making the proposal. They're read as the samples are, and may have the same names as those. The image is rearranged only if the proposal has fewer total pages in both tables. Otherwise you get the original back, and the exit code is still 0.

With both, a million objects take about 4 seconds and 1 GB.

## The files

An image is a folder. Its `image.bin` has the bytes that workers map, and its `image.map` says what's in them. The output is a folder of the same kind. Numbers are decimal or `0x` hex, `#` begins a comment, and indentation doesn't matter.

    image base 0x10000 page 4096
    object queue at 0 size 32 align 8
      pointer 8
      pointer 16 end of 8
      pointer 24 end of 8
      movable 0 size 4 align 4
      likely 0 size 4
    object slots at 32 size 64 align 16
      pointer 0 external

- `image` comes first. `base` is the address of the first byte, as the image's pointers have it. It's a nonzero multiple of the page size, which is a power of two up to 2^30.
- `object` gives a name and a position in `image.bin`. Its alignment is a power of two, up to the page size.
- `pointer OFFSET` marks 8 little-endian bytes of the object above. They hold 0, or the address of any byte of an object. Both commands refuse any other address.
- `pointer OFFSET external` marks 8 little-endian bytes that hold 0, or an address in the program or one of its libraries, such as that of a type or a method table. It may use all 64 bits, but both commands refuse an address on the image's pages, which run from its base to the end of its last shared page. If the proposal would have one on its pages, `arrange` keeps the original, says so and exits with 0. `arrange` doesn't follow it, but copies its bytes and keeps the word in the new map. Unless it's null, it's a fix like any other: it counts in every row of both tables, and is gathered with the other fixes, so it needs no `write` in the traces. It goes in order among its object's pointers, and may lie wholly in a movable field, or be likely. It takes no `end` and can't be a START, so mark both ends of a library's array as external.
- `pointer OFFSET end of START` marks the end of an array. START is the offset of a plain pointer (one without `end` or `external`) of the same object, earlier or later, and several ends may share it. The end belongs to the object that its start leads into, and stays as far from its start, even if the array is empty or full. It holds any address from its start's up to just past that object's last byte, or 0 whatever its start holds. Both commands refuse any other address, and any other START.
- A bare `pointer OFFSET end` holds 0, or the address just past any byte of an object, and follows that byte. So it can't mark the end of an empty array: that would follow the object before the array, and give the array a false length. Use `end of` for any array that may be empty. If `arrange` rearranges an image in which a bare `end` holds the same address as a plain pointer of its own object, and that isn't 0, it prints one warning, with their count and the first of them. It still saves the image, and exits with 0.
- `movable OFFSET` marks a field that may leave its object, because the workers' code finds it through the map. It may contain whole pointers. If it has left, its line ends in `at POSITION`, and its old bytes are unused.
- `likely OFFSET size SIZE` marks bytes that any worker may write. They may include pointers, and parts of movable fields. The mark neither makes a field movable nor keeps one in place. It can't be empty, overlap another or pass its object's end.
- List an object's pointers in order of offset, and its movable fields and `likely` lines too.

A trace file has one or more kinds of worker. Each has a count, and the writes that one such worker makes, as an object, an offset and a size. So the same traces fit any arrangement.

    worker web 300
    write queue 0 4
    worker cron 10 no-fixes
    write slots 8 16

Each worker also fixes every pointer that isn't null, external or not, unless it's marked `no-fixes`. For several samples of one kind, give each its own name and a share of the count.

### Replacing an image during a run

Put the new image in a folder of its own, and then switch a link or rename the folders. Both commands open the two files together as they start, and keep to those, for the new files' permissions too. If the switch comes just then, they may exit with 2 and save nothing, so run them again.

That doesn't cover files that are overwritten, or replaced one by one, or links inside the folder that are changed. Nothing in a map says which bytes it's for, so a run may then take an old file with a new one, or read one that's half written, and still exit with 0.

## How it arranges

It finds who writes each object and field (src/writers.stet), where the likely bytes count as one more writer, and separates the fields that are worth it (splitting). In an object of several pages, fields stay on the pages that are written anyway (large_objects). All that rests on guesses, such as whether other pieces will fill an object's padding, so it lays out each choice that looks clearly better, and counts the pages (planner). Pieces with the same writers are packed into blocks (blocks, pool), and like blocks go side by side (ordering). A block skips to a new page where that saves one (chain), and a large object slides so that its written bytes cover the fewest pages (spans). Objects that nobody writes fill the gaps. This is a heuristic, so a better arrangement may exist. For example, it doesn't try to put one object's written tail next to another's written head. And one guess about padding serves for the whole image, so on rare heaps, marking more fields as movable costs a few percent.

## What's checked

**Proved,** for every image and trace that's accepted, within the limits that follow this list. src/rules.stet says what these mean a byte at a time, and the claim at the top of src/main.stet applies them to what's saved.
- The output is either the original's two files, byte for byte, or a map and an image in which:
  - every object has the same values;
  - every pointer that isn't external leads to the same byte of the same object, and a null one stays null;
  - every external pointer holds the same 8 bytes, and none leads to the new image's pages;
  - every end that names its start, unless it's null, is as far from that start as it was, and both are in the same object as before;
  - every object and field is aligned, and no two share a byte;
  - only movable fields have left their objects, and none that a pointer leads into (but a plain pointer to an object's first byte keeps no field in place, and nor does the end of an empty array that starts there);
  - the fleet needs fewer total pages, and so does the check traces' fleet if there is one.
- No external pointer leads to the original's pages, or nothing is saved.
- `cleanpages` accepts the map that it writes, and reads it back as the same names, fields, pointers, likely bytes and positions.
- A new image is checked again before it's saved, and always passes. That check accepts an image just when its values and links are the same and everything is aligned.
- A worker's private pages are exactly those with a byte that its trace writes or that it fixes. Unless it's `no-fixes`, it fixes all 8 bytes of every pointer that isn't null, external or not. This holds in separated fields and across page boundaries too.
- The pages with pointer fixes are just as exact. The private pages in all are the sum over every worker, and the shared pages are the fewest that hold the image.
- A worst case is counted just when the map has a `likely` line. A worker that writes only likely bytes and what its kind's trace names never needs more than its kind's worst case, and one that writes them all needs just that many. The worst total is the shared pages plus every worker's worst case.
- The proposal's counts are exact too, even if it loses. It's chosen just when it has fewer total pages on the samples and on any check traces, and covers no external address, whatever the worst case. The report is made from those same counts.
- Check traces can stop a proposal, but never change it.
- Only the function that saves the output folder changes any file.

**Where the proofs stop**
- They take the map at its word. A pointer that the map leaves out isn't updated when its target moves. Bytes that are in no object are left out of a new arrangement.
- They take the two files as they were read. That those belong to one image is only tested.
- The total pages are those of `image.bin` alone. They leave out any table that your workers need to find the separated fields.
- A map is proved to be read rightly if it's written as `cleanpages` writes them. Comments, other spacing, other spellings of numbers, other orders of lines and the error messages are only tested.
- In a trace, the words of a `worker` or `write` line are proved to be read as the right name and numbers. That every line is taken, and goes to the right worker among the samples or the check traces, is only tested. Comments are skipped as in a map, and only tested there.
- They end where the bytes are passed to be saved, and the counts to be printed. The saving, the new files' permissions and the printing are only tested.
- They're about runs that finish. Indexes and sums are checked as the program runs, so a slip in one would stop it with a panic, and not save a wrong image.

**Only tested**
- Whole runs on generated images agree with a byte-by-byte model, in values, links, alignment, which fields may move, page counts, worst cases, and the exact copy of a kept original. Their pages are from 1 byte to 64 KiB, and their movable fields may hold several pointers among other bytes. Their arrays are empty, full or in between, and their likely bytes may cross fields and pointers. Their external pointers may be null, use all 64 bits or lie at either end of the image's pages, and the model says which of those are refused or stop a proposal.
- With generated check traces, the second table and the verdict agree with that model, and the files are those of a run without them, or the original's.
- The examples above print what they show (test/readme.py), and a million objects with likely bytes and check traces replay as reported (test/unseen.sh).
- 200,000 arrays keep their lengths and storage in the built program (test/arrays.py).
- A million external pointers keep their bytes in the built program, and are counted and gathered (test/external.py).
- An end pins no more fields than NOTES.md says, and an external pointer pins none. A refusal names the object that holds the pointer, or its line of the map.
- The warning about bare ends counts the right ones, and is printed just when it should be.
- Linux copies exactly the reported number of pages when the sample's traces are played on a private mapping (test/kernel.py).
- Both commands use one image or refuse, and what's saved is no more open than that image, if its folder or a link is replaced before any one of their file operations, or again and again on a real disk (test/deploy.py).
- The output appears whole or not at all, despite a kill, a power cut, a failing disk or a second run, and replaces nothing. Its files are no more open than the original's folder and files, for drawn modes and groups, and on a real disk (test/access.sh).
- The arrangements are good ones. src/planner.tests records the total pages for seven made-up heaps, of up to 38,000 objects and 100 traces, and the sum with the worst total for four that have likely bytes. It fails if one changes, or if 40,000 likely counts take more than 83 pages. On 300 drawn heaps, it checks that objects with padding do as well as ones that fill it, and that marking more fields as movable does as well as marking fewer, give or take 1% and a page for each worker. A change that only hurts other kinds of heap could still pass.
