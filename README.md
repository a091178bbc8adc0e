# cleanpages

A web host can start hundreds of worker processes from one preloaded memory image. The workers share the image's pages, but each gets a private copy of any page that it changes. If the changed bytes are scattered, every worker ends up with a copy of most of the image.

`cleanpages` rearranges the image so that those bytes are on few pages. It puts objects that the same workers write side by side, and moves often-written fields out of their objects where you allow it. Then it compares the memory that the whole fleet of workers needs before and after. If the new arrangement doesn't need less, you get the original back.

## What it needs

You give it an image and some traces, whose formats are under [The files](#the-files).

- An **image** is a folder with two files. `image.bin` has the bytes that the workers map, and `image.map`, the **map**, lists the objects and pointers in them.
- A **trace** lists the writes that one worker makes. It stands for a **kind** of worker, such as the web servers or the cron jobs, and says how many of those you run. The traces that an arrangement is made for are the **samples**.

Workers also change the image as they start, when they adjust its pointers to the addresses that things have in their process. Each such change is a **fix**. The map says where the pointers are, so a trace needn't list the fixes.

## Try it

Run these commands at the top of the project. They build the program, make up an image and four traces, and arrange the image into a new folder.

    stet build -o tmp/cleanpages
    python3 example/make_sample.py tmp/sample
    tmp/cleanpages arrange tmp/sample/heap tmp/sample/*.trace --out tmp/sample/arranged

```
                            workers  original   proposed
pages with pointer fixes                  783         37
private pages of each api       150       794         49
private pages of each cron       10       659         11
private pages of each mail       40       794         48
private pages of each web       300       796         52
private pages in all            500    396250      24980
shared pages                              904        911
total pages                            397154      25891
private memory                        1.5 GiB   97.6 MiB
total memory                          1.5 GiB  101.1 MiB

Rearranged the image, with 11,768 fields separated. It saves 1.4 GiB (93.4%).
```

The report compares the original with the **proposal**, which is the best arrangement that was found. Here each of the 300 web workers used to copy 796 pages, and now copies 52. The total pages are one shared copy of the image plus every worker's private pages, so a proposal that grows the image has to pay for that. A field is **separated** if it has left its object.

The new image is in tmp/sample/arranged. Any object may have moved, even the first, so workers have to find their roots by name in the new map.

## Commands

    cleanpages arrange IMAGE TRACES... --out FOLDER [--check FILE]...
    cleanpages replay IMAGE TRACES...

`arrange` saves the better of the two arrangements in FOLDER, which mustn't exist yet, though its parent has to. The report comes last, so the folder is there even if the report can't be printed. `replay` only counts the pages that an image needs as it is.

| Exit code | Meaning |
|-|-|
| 0 | The command succeeded, whether the image was rearranged or kept. |
| 1 | The image or a trace has a mistake. |
| 2 | An argument is wrong, a file can't be read, or the image was replaced as it was being opened. |
| 3 | The folder or the report can't be written. |

A million objects (179 MB) with 2.4 million writes take about 3 seconds and 900 MB on four cores. Each trace adds a pass over the image's pages, so 20,000 traces of a 1 GB image take half a minute.

## Workers that the samples missed

An arrangement fits its samples closely, so other workers of the same kinds may need far more pages. You can guard against that in two ways.

- Mark the bytes that any worker may write as **likely**, in the map. They're gathered even if no sample writes them.
- Hold some traces back, and give each with `--check`. These **check traces** judge the proposal, but play no part in making it.

This example does both. Its map marks each object's reference count as likely, and the whole of each cache.

    python3 example/make_sample.py tmp/marked --likely
    tmp/cleanpages arrange tmp/marked/heap tmp/marked/*.trace --out tmp/marked/arranged \
      --check tmp/marked/unseen/web.trace --check tmp/marked/unseen/cron.trace

```
                            workers  original   proposed
pages with pointer fixes                  783         37
private pages of each api       150       794         49
private pages of each cron       10       659         11
private pages of each mail       40       794         48
private pages of each web       300       796         52
private pages in all            500    396250      24980
shared pages                              904        918
total pages                            397154      25898
private memory                        1.5 GiB   97.6 MiB
total memory                          1.5 GiB  101.2 MiB
pages with likely writes                  786         57
worst case of each api          150       796         72
worst case of each cron          10       792         60
worst case of each mail          40       795         72
worst case of each web          300       799         74
worst total pages                      399724      37398

check traces                workers   original  proposed
pages with pointer fixes                   783        37
private pages of each web       300        799        75
private pages of each cron       10        677        55
private pages in all            310     246470     23050
shared pages                               904       918
total pages                             247374     23968
private memory                       962.8 MiB  90.0 MiB
total memory                         966.3 MiB  93.6 MiB

Rearranged the image, with 19,478 fields separated. It saves 1.4 GiB (93.4%).
On the check traces it saves 872.7 MiB (90.3%).
```

The **worst case** of a kind is the private pages of a worker that makes its trace's writes and its fixes, and writes every likely byte too. The worst total is the shared pages plus every worker's worst case. Both commands add these rows if the map has a `likely` line. The other rows count only the traces and the fixes.

The proposal aims at a small sum of total pages and worst total pages, but the worst case never decides whether the original is kept. So mark the image that you began with, and not one that's already arranged for the same samples.

The second table is for the check traces, which are a fleet of their own. They're read as the samples are, and may have the same names as those. The image is rearranged only if the proposal has fewer total pages in both tables.

Here a web worker that the samples missed needs 75 pages, and without the marks it would need 587. It's over its worst case of 74 because it also writes tables, which aren't marked. With marks and check traces, a million objects take about 4 seconds and 1 GB.

## The files

In maps and traces, numbers are decimal or `0x` hex, `#` begins a comment, and indentation doesn't matter.

### The map

    image base 0x10000 page 4096
    object queue at 0 size 32 align 8
      pointer 8
      pointer 16 end of 8
      pointer 24 end of 8
      movable 0 size 4 align 4
      likely 0 size 4
    object slots at 32 size 64 align 16
      pointer 0 external

- `image` comes first. `base` is the address of the image's first byte, as its pointers have it. It's a nonzero multiple of the page size, which is a power of two up to 2^30.
- `object` gives a name and a position in `image.bin`. Its alignment is a power of two, up to the page size. The lines below it give offsets in that object.
- `pointer OFFSET` marks 8 little-endian bytes. Without another word it's a **plain** pointer, which holds 0 or the address of any byte of an object. Both commands refuse any other address.
- `movable OFFSET` marks a field that may leave its object, because the workers' code finds it through the map. It may contain whole pointers. If it has left, its line ends in `at POSITION`, and its old bytes are unused. It stays if a pointer leads into it, but a plain pointer to an object's first byte stands for the object, and keeps no field in place.
- `likely OFFSET size SIZE` marks bytes that any worker may write. They may include pointers, and parts of movable fields. The mark neither makes a field movable nor keeps one in place. It can't be empty, overlap another or pass its object's end.

List an object's pointers in order of offset, and its movable fields and `likely` lines too. Bytes that are in no object are left out of a new arrangement, with a warning if any of them isn't 0.

### The ends of arrays

A pointer to the end of an array may hold the address of the next object, so the map has to say that it's an end. `pointer OFFSET end of START` does that, and keeps the end as far from its start, even if the array is empty or full.

- START is the offset of a plain pointer of the same object. It may come earlier or later, and several ends may share it.
- The end belongs to the object that its start leads into. It holds any address from its start's up to just past that object's last byte.
- It may also hold 0, whatever its start holds.
- Both commands refuse any other address, and any other START.

A **bare** end, `pointer OFFSET end`, names no start. It holds 0 or the address just past any byte of an object, and it follows that byte.

Don't use a bare end for an array that may be empty. It would follow the object before the array, and give the array a false length. So when `arrange` rearranges an image, it looks for bare ends that aren't 0 and hold the same address as a plain pointer of their own object. It prints one warning, with their count and the first of them, but still saves the image and exits with 0.

### Pointers that lead out of the image

`pointer OFFSET external` marks a pointer into the program or one of its libraries, such as to a type or a method table. `arrange` doesn't follow it, but copies its 8 bytes, and marks it as external in the new map too.

- It holds 0, or any 64-bit address that isn't on the image's pages. Those run from the base to the end of the image's last page, and both commands refuse an address there.
- If the proposal would grow over an external address, `arrange` keeps the original, says so and exits with 0.
- Unless it's null, it needs a fix like any other pointer. So it's counted in both tables, and gathered with the other fixes.
- It goes in order among its object's pointers. It may lie wholly in a movable field, or be likely.
- It takes no `end` and can't be a START, so mark both ends of a library's array as external.

### Traces

A trace file has one or more kinds of worker. A `worker` line gives a kind's name and how many workers it has. Each `write` line below it gives an object, an offset and a size, so the same traces fit any arrangement.

    worker web 300
    write queue 0 4
    worker cron 10 no-fixes
    write slots 8 16

Each worker also fixes every pointer that isn't null, unless its kind is marked `no-fixes`. For several samples of one kind, give each its own name and a share of the count.

## Replacing an image during a run

Put the new image in a folder of its own, and then switch a link or rename the folders. Both commands open the two files together as they start, and keep to those, for the new files' permissions too. If the switch comes just then, they may exit with 2 and save nothing, so run them again.

That doesn't cover files that are overwritten, or replaced one by one, or links inside the folder that are changed. Nothing in a map says which bytes it's for, so a run may then take an old file with a new one, or read one that's half written, and still exit with 0.

## Limits

- A movable field may leave the middle of an array, or the first bytes of an object that's pointed to. Only mark a field that your code always finds through the map.
- `--check` takes one file, so `--check a b c` makes samples of `b` and `c`. Repeat it for each file.
- A map or a trace that's cut short can pass for a whole one.
- A CR alone doesn't end a comment, and a rearranged map loses its comments.
- A bare `end` gets no warning if its start is in another object.
- A rearrangement may make the worst case worse. Only the table shows that.
- Clustering falls off past 64 traces, or 63 if the map has a `likely` line, because the smaller ones are then clustered in groups. The page counts stay exact.
- Many traces that each write a whole table of movable fields take much memory. With 1,000 traces and 100,000 fields, it was 10 GB.
- An image that's too big for memory ends the run with exit code 102.
- The new files are no more open than the original's files and folder. But the permissions of folders above the image, and a default access list where the output goes, aren't looked at.
- The total pages leave out any table that your workers need to find the separated fields, which can take more memory than was saved.

## How it arranges

The planner, in src/planner.stet, makes the proposal in these steps.

1. It finds who writes each object and field, where the likely bytes count as one more writer (survey.stet, writers.stet).
2. It chooses the fields that are worth separating (splitting.stet). In an object of several pages, fields stay on the pages that are written anyway (large_objects.stet).
3. It packs pieces with the same writers into blocks (blocks.stet, pool.stet), and puts blocks with similar writers side by side (ordering.stet).
4. It moves a block on to a new page where that saves one (chain.stet), and slides a large object so that its written bytes cover the fewest pages (spans.stet).
5. It fills the gaps with objects that nobody writes.

The choice of fields rests on guesses, such as whether other pieces will fill an object's padding. So the planner lays out several choices, counts their pages, and proposes the best.

A better arrangement may still exist. For example, the planner doesn't try to put one object's written tail next to another's written head. And one guess about padding serves for the whole image, so on rare images, marking more fields as movable costs a few percent.

## What's proved

The compiler proves these for every image and trace that's accepted, as far as [the next section](#where-the-proofs-stop) says. src/rules.stet defines them a byte at a time, and the claims at the top of src/main.stet apply them to what's saved.

**What's saved** is either the original's two files, byte for byte, or a map and an image of which all this is true:
- Every object has the same values.
- Every pointer that isn't external leads to the same byte of the same object, and a null one stays null.
- Every end that names its start, unless it's null, is as far from that start as it was, and both are in the same object as before.
- Every external pointer holds the same 8 bytes, and none leads to the new image's pages.
- Every object and field is aligned, and no two share a byte.
- Only movable fields have left their objects, and none that a pointer leads into. A plain pointer to an object's first byte doesn't count, and nor does the end of an empty array that starts there.
- The fleet needs fewer total pages, and so does the check traces' fleet if there is one.

**The counts are exact,** for the original and for the proposal, even if it loses.
- A worker's private pages are those with a byte that it writes or fixes, even in a separated field or across a page boundary. Unless it's `no-fixes`, it fixes all 8 bytes of every pointer that isn't null.
- The pages with pointer fixes are just as exact. The private pages in all are the sum over every worker, and the shared pages are the fewest that hold the image.
- A worst case is counted just when the map has a `likely` line. The worst total is the shared pages plus every worker's worst case.
- A worker that writes only likely bytes and what its kind's trace names never needs more than its kind's worst case. One that writes them all needs just that many.

**The verdict follows from those counts,** and the report is made from the same ones.
- The proposal is chosen just when it has fewer total pages on the samples and on any check traces, and covers no external address. Otherwise the first of those three that fails is taken as the reason.
- Check traces can stop a proposal, but never change it.

**These are proved too:**
- Nothing is saved if an external pointer leads to the original's pages.
- A new image is checked again before it's saved, and always passes. That check accepts an image just when its values and links are the same and everything is aligned.
- `cleanpages` accepts the map that it writes, and reads it back as the same names, fields, pointers, likely bytes and positions.
- Only the function that saves the output folder changes any file.

### Where the proofs stop

- They take the map at its word. A pointer that the map leaves out isn't updated when its target moves.
- They take the image's two files as they were read. That those belong to one image is only tested.
- A map is proved to be read rightly if it's written as `cleanpages` writes them. Comments, other spacing, other spellings of numbers and other orders of lines are only tested.
- In a trace, the words of a `worker` or `write` line are proved to be read as the right name and numbers. It's only tested that comments are skipped, and that every other line goes to the right worker, among the samples or the check traces.
- They end where the bytes are passed to be saved, and the counts to be printed. The saving, the new files' permissions, the printing and the error messages are only tested.
- They're about runs that finish. Indexes and sums are checked as the program runs, so a slip in one would stop it with a panic, and not save a wrong image.

## What's only tested

`stet test --scripts` runs the tests, and `stet prove` the proofs.

- **Whole runs agree with a slow model** that works a byte at a time (src/scenes/generated.tests). They're compared on values, links, alignment, which fields may move, page counts, worst cases, refusals and the verdict. The generated images have every kind of line in their maps, and pages from 1 byte to 64 KiB. Some have check traces.
- **Linux agrees with the counts.** It copies exactly the reported number of pages when the example's traces are played on a private mapping (test/kernel.py).
- **The output appears whole or not at all,** and replaces nothing, despite a kill, a power cut, a failing disk or a second run (src/scenes/saving.tests).
- **The new files are no more open than the original,** for generated modes and groups, and on a real disk (src/scenes/permissions.tests, test/access.sh).
- **A run uses one image or refuses** if the image's folder or link is replaced, and what it saves is no more open than that image. That's tried before each file operation, and again and again on a real disk (src/scenes/deploys.tests, test/deploy.py).
- **Ends and external pointers leave fields free to move.** An end keeps at most one field in place, as NOTES.md says, and an external pointer keeps none.
- **The messages are right.** A refusal names the object that holds the pointer, or its line of the map. The warning about bare ends counts the right ones, and is printed just when it should be.
- **Large images work** in the built program. The scripts in test/ try a million objects with likely bytes and check traces, a million external pointers, and 200,000 arrays.
- **The examples above print what they show** (test/readme.py).
- **The arrangements are good ones** (src/planner.tests). The tests fail if the totals for some made-up images change. On 300 generated images, neither padding nor more movable fields may cost more than 1% and a page for each worker. A change that only hurts other sorts of image could still pass.
