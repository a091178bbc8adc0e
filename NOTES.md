# Notes

## Open questions about the spec
- **When does "the layout permit" separating a field?** Only the image's owner knows which fields the workers' code looks up, and which it reaches at a fixed offset. So a field is separated only if the input marks it as movable. The table that says where it went isn't counted as memory.
- **What is "total memory"?** It's taken to be one shared copy of every page of the image, plus each worker's private pages. So a layout that grows the image has to pay for that.
- **Does every worker fix pointers?** It's assumed to, unless its trace says otherwise, as that of a worker forked after the fixes would. A null pointer needs no fix.
- **What is a "frequently changed" field?** One that many workers write. A second write by the same worker copies nothing more, so repeats carry no weight.

## Rules that must always hold
1. Every object in the new image has the values that it had before.
2. Every pointer leads to the same byte of the same object as before, and a null one stays null.
3. Every object and field keeps its alignment, and no two share a byte.
4. A field leaves its object only if I said that it may.
5. The page counts are just what replaying my traces gives, even where a write crosses a page boundary.
6. I get my original image back, byte for byte, unless the new one uses less total memory.
7. A run never damages my files, and never leaves half of an image.
