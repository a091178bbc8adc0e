# Notes

## Open questions about the spec
There are none.

## Rules that must always hold
1. Every object in the new image has the values that it had before.
2. Every pointer that isn't external leads to the same byte of the same object as before, and a null one stays null.
3. An end that names its start is as far from it in the new image as in the old, and in the same object, even if the array is empty or full.
4. An external pointer holds the same 8 bytes in the new image as in the old, and doesn't lead to the pages of either. So every pointer into the image keeps its target, and `replay` accepts every image that `arrange` saves.
5. Every object and field keeps its alignment, and no two share a byte.
6. A field leaves its object only if I said that it may.
7. The page counts are just what replaying my traces and the pointer fixes gives, even where a write crosses a page boundary. Unless it's null, a pointer, external or not, is counted as a fix on every page that has one of its bytes, wherever those now are.
8. A worker that writes only likely bytes and what its kind's trace names never needs more pages than its reported worst case. One that writes them all needs just that many.
9. I get my original image back, byte for byte, unless the new one uses less total memory, on the samples and on any check traces. A better worst case isn't enough. Check traces can stop a proposal, but never change it.
10. A run never damages my files, and never leaves half of an image.
11. Whenever the image's folder or link is replaced, what's counted and saved comes from one image, and is no more open than that image was.

## Other rules
- A frequently changed field is one that many workers write. A second write by the same worker copies nothing more, so repeats carry no weight.
- An end that equals the start it names leads to the same byte as that start, and keeps in place just the field that the start does. One that's past its start leads to the byte before it, and keeps that byte's field in place, as a bare `end` does.
- A write that covers both a movable field and its neighbors doesn't pin the field. Each byte is replayed wherever it ends up.
- A pointer that leads to a separated field is refused, whether to where the field is or to where it was. One that stands for the whole object is accepted.
- If the proposal would cover an external address, no smaller layout is looked for that would keep clear of it.
- A field that was separated earlier may be put back in its object.
- A write of no bytes changes no page. A kind with no workers is reported, but costs nothing.
- A kind has fewer than 2^32 workers, and no two samples have the same name. Nor do two check traces.
- Two `likely` lines may touch. The new map lists an object's `likely` lines after its other lines, and doesn't join them.
- A likely pointer counts in every kind's worst case, even if it's null or the kind is `no-fixes`.
- Others may read or write the new files only as they may both of the original's, through its folder. The new files get the group that any new file would, so rights that only another group had are dropped. If the original has a POSIX access list, or its folder can't be listed, they're private. If its permissions change while the input is read, the stricter ones count.
- A run that's killed may leave a private folder, `.partial-tree-of-NAME`, beside the output. The next run with that output removes it.
- `image.bin` and `image.map` can't be links that lead out of their folder.
