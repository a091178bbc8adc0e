import ./map_file

// Loads an image of 1,024 bytes at 0x1000, which are 0 apart from these addresses.
fn load(objects: Str, addresses: [(Int, u64)] = []) -> Image {
  var bytes = List.filled(1024, u8(0))
  for (at, address) in addresses { bytes.store_le64(at, address) }
  (contents, layout) = map_file.parse("image base 0x1000 page 64\n{objects}", bytes.size)
  Image(contents, layout, bytes)
}

fn complaint(objects: Str, addresses: [(Int, u64)] = []) -> Text {
  _ = load(objects, addresses) catch e { return e.message }
  "accepted"
}

test "follows plain, inner, end and null pointers" {
  image = load(
    """
      object a at 0 size 40 align 8
        pointer 0
        pointer 8
        pointer 16 end
        pointer 24
        pointer 32
        movable 32 size 8 align 8 at 1000
      object b at 40 size 600 align 8
      object c at 640 size 8 align 8
      """,
    [(0, 0x1000 + 640), (8, 0x1000 + 639), (16, 0x1000 + 640), (1000, 0x1000)],
  )

  expect image.links == [
    Link { holder: 0, offset: 0, target: 3, target_offset: 0, is_end: false },
    Link { holder: 0, offset: 8, target: 2, target_offset: 599, is_end: false },
    Link { holder: 0, offset: 16, target: 2, target_offset: 599, is_end: true },
    Link { holder: 1, offset: 0, target: 0, target_offset: 0, is_end: false },
  ]
}

test "refuses parts that overlap" {
  a = "object a at 8 size 16 align 8\n"
  expect complaint("{a}object b at {each(8, 23)} size 1 align 1") == "a overlaps b"
  expect complaint("{a}object b at 0 size 9 align 1") == "b overlaps a"
  expect complaint("{a}object b at {each(7, 24)} size 1 align 1") == "accepted"
  expect complaint("{a}movable 4 size 4 align 4 at 8") == "a overlaps a+4"
}

test "refuses a pointer that's in no object" {
  objects = "object a at 8 size 16 align 8\npointer 0\nmovable 8 size 4 align 4 at 512"
  address: u64 = each(1, 0xfff, 0x1007, 0x1018, 0x1200, 0x1204, 0x1400, 0xffff_ffff_ffff_ffff)
  expect complaint(objects, [(8, address)])
    == "the pointer at a+0 holds 0x{address.hex(1)}, which is in no object"
}

test "refuses a pointer to where a separated field used to be" {
  objects = "object a at 0 size 16 align 8\npointer 8\nmovable 0 size 4 align 4 at 512"
  expect complaint(objects, [(8, 0x1001)])
    == "the pointer at a+8 leads to a field that has left its object"
  expect complaint(objects, [(8, each(0x1000, 0x1004))]) == "accepted"
}

test "refuses a pointer that a movable field would tear" {
  field = each("4 size 8", "12 size 8", "10 size 2")
  expect complaint("object a at 0 size 24 align 8\npointer 8\nmovable {field} align 1")
    == "the pointer at a+8 is only partly in a movable field"
}

test "counts the nonzero bytes before, between and after the parts" {
  text = "image base 64 page 64\nobject a at 2 size 2 align 1\nmovable 0 size 1 align 1 at 5"
  (contents, layout) = map_file.parse(text, 8)
  expect Image(contents, layout, [1, 0, 1, 1, 1, 1, 0, 1]).stray_bytes(contents) == 3
  expect Image(contents, layout, [0, 0, 1, 1, 0, 1, 0, 0]).stray_bytes(contents) == 0
}
