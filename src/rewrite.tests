import ./map_file

// a has a counter, two more bytes and a pointer to the end of b, whose bytes are all 7.
fn sample() -> (Catalog, Image) {
  bytes: List<u8> = [1, 2, 3, 4, 17, 1, 0, 0, 0, 0, 0, 0, 9, 9, 7, 7, 7]
  (contents, layout) = map_file.parse(
    """
      image base 0x100 page 16
      object a at 0 size 12 align 4
        movable 0 size 2 align 2
        pointer 4 end
      object b at 14 size 3 align 2
      """,
    bytes.size,
  )

  original = Image(contents, layout, bytes)
  (contents, original)
}

test "moves objects, separates a field and mends a pointer, and then undoes it all" {
  (contents, original) = sample()
  moved = rearranged(contents, original, Layout { starts: [4, 18, 0], size: 20 })
  expect moved.bytes == [7, 7, 7, 0, 0, 0, 3, 4, 3, 1, 0, 0, 0, 0, 0, 0, 0, 0, 1, 2]

  // Only the padding is lost.
  back = rearranged(contents, moved, original.layout)
  expect back.bytes == [1, 2, 3, 4, 17, 1, 0, 0, 0, 0, 0, 0, 0, 0, 7, 7, 7]
}

test "the check notices a change to any byte of an object" {
  (contents, original) = sample()
  for at in 0..original.bytes.size {
    var bytes = copy original.bytes
    bytes[at] ^= 1
    changed = Image(contents, original.layout, bytes) catch _ {
      expect 4 <= at < 12  // The pointer dangles.
      continue
    }

    expect keeps_objects(contents, original, changed) == (at is 12 | 13)
  }
}

test "the check notices a pointer that has become null" {
  (contents, original) = sample()
  var bytes = copy original.bytes
  bytes.store_le64(4, 0)
  expect not keeps_objects(contents, original, Image(contents, original.layout, bytes))
}

test "the check notices a change to any byte of an external pointer, null or not" {
  text = "image base 0x300 page 16\nobject a at 0 size 8 align 8\npointer 0 external"
  (contents, layout) = map_file.parse(text, 8)
  var bytes = List.filled(8, u8(each(0, 0xff)))
  original = Image(contents, layout, bytes)
  bytes[each(0..8)] ^= 1
  expect not keeps_objects(contents, original, Image(contents, layout, bytes))
}

test "the check notices an object or a field that isn't aligned" {
  (contents, original) = sample()
  for (starts, is_aligned) in [
    ([4, 18, 0], true),
    ([6, 18, 0], false),
    ([4, 17, 0], false),
    ([4, 18, 1], false),
  ] {
    layout = Layout { starts: starts.map(start => Size(start)), size: 20 }
    moved = Image(contents, layout, moved_bytes(contents, original, layout))
    expect keeps_objects(contents, original, moved) == is_aligned
  }
}
