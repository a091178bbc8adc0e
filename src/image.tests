import ./map_file

// Loads an image of 1,024 bytes at 0x1000, which are 0 apart from these addresses.
fn load(objects: Str, addresses: [(Int, u64)] = []) -> Image {
  var bytes = List.filled(1024, u8(0))
  for (at, address) in addresses { bytes.store_le64(at, address) }
  (contents, layout) = map_file.parse("image base 0x1000 page 64\n{objects}", bytes.size)
  Image(contents, layout, bytes)
}

fn complaint(objects: Str, addresses: [(Int, u64)] = []) -> Text {
  _ = load(objects, addresses) catch e { return e.message }
  "accepted"
}

test "follows plain, inner, end and null pointers" {
  image = load(
    """
      object a at 0 size 40 align 8
        pointer 0
        pointer 8
        pointer 16 end
        pointer 24
        pointer 32
        movable 32 size 8 align 8 at 1000
      object b at 40 size 600 align 8
      object c at 640 size 8 align 8
      """,
    [(0, 0x1000 + 640), (8, 0x1000 + 639), (16, 0x1000 + 640), (1000, 0x1000)],
  )

  expect image.links == [
    Link { holder: 0, offset: 0, target: :inside(Spot { object: 3, offset: 0, is_end: false }) },
    Link { holder: 0, offset: 8, target: :inside(Spot { object: 2, offset: 599, is_end: false }) },
    Link { holder: 0, offset: 16, target: :inside(Spot { object: 2, offset: 599, is_end: true }) },
    Link { holder: 1, offset: 0, target: :inside(Spot { object: 0, offset: 0, is_end: false }) },
  ]
}

test "doesn't follow an external pointer, and refuses one that leads to the image's pages" {
  objects = """
    object a at 0 size 24 align 8
      pointer 0 external
      pointer 8 external
      movable 8 size 8 align 8 at 512
    """

  address: u64 = each(1, 0xfff, 0x1400, 1 << 63, 0xffff_ffff_ffff_ffff)
  expect load(objects, [(512, address)]).links
    == [Link { holder: 1, offset: 0, target: :external(address) }]

  // These are a's first byte, where its field was, where that is now, and a byte of no object.
  inside: u64 = each(0x1000, 0x1008, 0x1200, 0x13ff)
  problem = "is marked external, but holds 0x{inside.hex(1)}, which is on the image's pages"
  expect complaint(objects, [(512, inside)]) == "the pointer at a+8 {problem}"
}

// The pointer at 0 is the end of the one at 8. b's fields are parts 3 and 4, and c follows it.
const array = """
  object a at 0 size 16 align 8
    pointer 0 end of 8
    pointer 8
    movable 8 size 8 align 8 at 512
  object b at 16 size 16 align 8
    movable 0 size 4 align 4
    movable 8 size 4 align 4
  object c at 32 size 8 align 8
  """

test "an end pins what its start does if they're equal, and else what a bare end would" {
  (contents, _) = map_file.parse("image base 0x1000 page 64\n{array}", 1024)
  cases: List<(u64, u64, PartId?)> = [
    (0, 0, none),
    (0, 1, 3),
    (0, 4, 3),
    (0, 8, none),
    (0, 16, none),
    (3, 3, 3),
    (4, 4, none),
    (8, 8, 4),
    (8, 12, 4),
    (12, 12, none),
  ]

  for (start, end, pinned) in cases {
    link = load(array, [(0, 0x1010 + end), (512, 0x1010 + start)]).links[0]
    expect link.target is :inside(spot)
      and spot.object == 2
      and spot.pinned_field(contents) == pinned
  }
}

test "an end is null, or from its start to just past its start's object" {
  for start in 0x1010..0x1020 {
    for end in 0xfff..0x1030 {
      verdict = complaint(array, [(0, u64(end)), (512, u64(start))])
      expect (verdict == "accepted") == (start <= end <= 0x1020)
    }
  }

  expect load(array, [(512, 0x1010)]).links.map(link => link.holder) == [1]
  expect load(array).links.is_empty()
}

test "says what's wrong with an end, whatever its start holds" {
  cases: List<(u64, u64, Str)> = [
    (0, 0x1010, "isn't null, but its start is"),
    (0x1011, 0x1010, "holds 0x1010, which is below its start"),
    (0xffff_ffff_ffff_ffff, 0x1010, "holds 0x1010, which is below its start"),
    (0x1010, 0x1021, "holds 0x1021, which is past the end of its start's object"),
    (0x1010, 0xffff_ffff_ffff_ffff, "holds 0xffffffffffffffff, which is in no object"),
    (0x1028, 0x1028, "holds 0x1028, which is in no object"),
  ]

  for (start, end, message) in cases {
    expect complaint(array, [(0, end), (512, start)]) == "the pointer at a+0 {message}"
  }
}

test "refuses a start that isn't a plain pointer of the same object, even for a null end" {
  start = each(0, 4, 8, 16, 32, 40, 48, 1 << 56)
  objects = """
    object a at 0 size 48 align 8
      pointer 32
    object b at 48 size 56 align 8
      pointer 0 end of {start}
      pointer 8 end
      pointer 16 end of 24
      pointer 24
      pointer 48 external
    object c at 104 size 48 align 8
      pointer 40
    """
  expect complaint(objects)
    == "the pointer at b+0 is the end of {start}, which isn't a plain pointer"
}

test "refuses a later start that's torn, without reading past the image" {
  objects = "object a at 0 size 16 align 8\npointer 0 end of 8\npointer 8"
  expect complaint("{objects}\nmovable 8 size 4 align 4 at 1020")
    == "the pointer at a+0 is the end of 8, which is only partly in a movable field"
}

test "refuses an end that's just past a byte which has left its object" {
  objects = array.replace("movable 0 size 4 align 4", "movable 0 size 4 align 4 at 600")
  expect complaint(objects, [(0, 0x1014), (512, 0x1010)])
    == "the pointer at a+0 leads to a field that has left its object"
  expect complaint(objects, [(0, each(0x1010, 0x1015)), (512, 0x1010)]) == "accepted"
}

test "refuses parts that overlap" {
  a = "object a at 8 size 16 align 8\n"
  expect complaint("{a}object b at {each(8, 23)} size 1 align 1") == "a overlaps b"
  expect complaint("{a}object b at 0 size 9 align 1") == "b overlaps a"
  expect complaint("{a}object b at {each(7, 24)} size 1 align 1") == "accepted"
  expect complaint("{a}movable 4 size 4 align 4 at 8") == "a overlaps a+4"
}

test "refuses a pointer that's in no object" {
  objects = "object a at 8 size 16 align 8\npointer 0\nmovable 8 size 4 align 4 at 512"
  address: u64 = each(1, 0xfff, 0x1007, 0x1018, 0x1200, 0x1204, 0x1400, 0xffff_ffff_ffff_ffff)
  expect complaint(objects, [(8, address)])
    == "the pointer at a+0 holds 0x{address.hex(1)}, which is in no object"
}

test "refuses a pointer to where a separated field used to be" {
  objects = "object a at 0 size 16 align 8\npointer 8\nmovable 0 size 4 align 4 at 512"
  expect complaint(objects, [(8, 0x1001)])
    == "the pointer at a+8 leads to a field that has left its object"
  expect complaint(objects, [(8, each(0x1000, 0x1004))]) == "accepted"
}

test "refuses a pointer that a movable field would tear" {
  field = each("4 size 8", "12 size 8", "10 size 2")
  pointer = each("pointer 8", "pointer 8 external")
  expect complaint("object a at 0 size 24 align 8\n{pointer}\nmovable {field} align 1")
    == "the pointer at a+8 is only partly in a movable field"
}

test "doubts just the bare ends that equal a plain pointer of their own object" {
  objects = """
    object a at 512 size 56 align 8
      pointer 0 end
      pointer 8
      pointer 16 end
      pointer 24 end
      pointer 32
      pointer 40 end
      pointer 48 end of 8
      movable 8 size 8 align 8 at 1000
    object b at 0 size 32 align 8
      pointer 0 end
      pointer 8
      pointer 16
      pointer 24 end
    object c at 32 size 8 align 8
    """

  // a+24 equals only other ends and b's plain pointers. a+32 and a+40 are null.
  image = load(objects, [
    (512, 0x1020),
    (1000, 0x1020),
    (528, 0x1020),
    (536, 0x1024),
    (560, 0x1024),
    (0, 0x1020),
    (8, 0x1024),
    (16, 0x1024),
    (24, 0x1024),
  ])

  (contents, _) = map_file.parse("image base 0x1000 page 64\n{objects}", 1024)
  expect image.doubtful_ends(contents).map(end => (end.owner, end.offset))
    == [(0, 0), (0, 16), (2, 24)]
}

test "doesn't doubt a bare end that equals an external pointer" {
  // Only the address just past the last page can be both.
  objects = "object a at 1008 size 16 align 8\npointer 0 external\npointer 8 end"
  (contents, _) = map_file.parse("image base 0x1000 page 64\n{objects}", 1024)
  expect load(objects, [(1008, 0x1400), (1016, 0x1400)]).doubtful_ends(contents).is_empty()
}

test "counts the nonzero bytes before, between and after the parts" {
  text = "image base 64 page 64\nobject a at 2 size 2 align 1\nmovable 0 size 1 align 1 at 5"
  (contents, layout) = map_file.parse(text, 8)
  expect Image(contents, layout, [1, 0, 1, 1, 1, 1, 0, 1]).stray_bytes(contents) == 3
  expect Image(contents, layout, [0, 0, 1, 1, 0, 1, 0, 0]).stray_bytes(contents) == 0
}
