const header = "image base 0x1000 page 64\n"

test "reads objects, pointers and movable fields" {
  (contents, layout) = parse(
    """
      # A comment, and then a blank line.

      image base 0x1000 page 64
      object list at 16 size 24 align 8  # Objects can be in any order.
        pointer 8
        movable 0 size 4 align 4 at 40
        movable 4 size 2 align 2
        pointer 16 end
      object text at 0 size 5 align 1\r
      """,
    44,
  )

  expect contents == Catalog {
    base: 4096,
    page_size: 64,
    names: Map.of_pairs([("list", 0), ("text", 3)]),
    parts: [
      Part { owner: 0, offset: 0, size: 24, align: 8, field_count: 2 },
      Part { owner: 0, offset: 0, size: 4, align: 4 },
      Part { owner: 0, offset: 4, size: 2, align: 2 },
      Part { owner: 3, offset: 0, size: 5, align: 1 },
    ],
    pointers: [
      Pointer { owner: 0, offset: 8, role: :plain },
      Pointer { owner: 0, offset: 16, role: :bare_end },
    ],
  }

  expect layout == Layout { starts: [16, 40, 20, 0], size: 44 }
}

test "reads an end that names its start" {
  (contents, _) = parse(
    "{header}object a at 0 size 24 align 8\npointer 0 end of 0x8\npointer 8\npointer 16 end\tof 8",
    24,
  )

  expect contents.pointers.map(pointer => pointer.role) == [:end_of(8), :plain, :end_of(8)]
}

test "reads likely bytes among an object's other lines, whatever else is there" {
  (contents, _) = parse(
    """
      image base 0x1000 page 64
      object a at 0 size 24 align 8
        likely 2 size 8
        pointer 8
        movable 0 size 4 align 4
        likely 0xa size 14
        movable 20 size 4 align 4
      object b at 24 size 1 align 1
        likely 0 size 1
      """,
    25,
  )

  expect contents.likely == [
    Line { object: 0, offset: 2, size: 8 },
    Line { object: 0, offset: 10, size: 14 },
    Line { object: 3, offset: 0, size: 1 },
  ]
}

fn complaint(text: [u8]) -> Text {
  _ = parse(text, 64) catch e { return e.message }
  "accepted"
}

test "refuses a bad header" {
  expect complaint("") == "a map begins with \"image base ADDRESS page SIZE\""
  expect complaint("object a").starts_with("line 1: a map begins with")
  expect complaint("image base 96 page {each(0, 48, 1 << 31)}")
    == "line 1: the page size has to be a power of two, up to 2^30"
  expect complaint("image base {each(0, 32)} page 64")
    == "line 1: the base has to be a multiple of the page size, and can't be 0"
  expect complaint([0xff]) == "line 1: the line isn't UTF-8"
}

test "refuses a bad object" {
  for (line, message) in [
    ("thing", "expected object, pointer, movable or likely, but found \"thing\""),
    ("object", "expected a name"),
    ("object a size 8", "expected \"at\""),
    ("object a at", "expected a number"),
    ("object a at -1", "expected a number from 0 to 2^56, but found \"-1\""),
    (
      "object a at 0x100000000000001",
      "expected a number from 0 to 2^56, but found \"0x100000000000001\"",
    ),
    ("object a at 0 size 8 align 8 more", "didn't expect \"more\""),
    ("object a at 0 size 0 align 8", "the size can't be 0"),
    ("object a at 0 size 8 align 3", "the alignment has to be a power of two, up to the page size"),
    (
      "object a at 0 size 8 align 128",
      "the alignment has to be a power of two, up to the page size",
    ),
    ("object a at 4 size 8 align 8", "4 isn't a multiple of 8"),
    ("object a at 56 size 9 align 8", "it ends past the image's 64 bytes"),
    (
      "object a at 0x100000000000000 size 0x100000000000000 align 8",
      "it ends past the image's 64 bytes",
    ),
    ("pointer 0", "a field has to follow its object"),
    ("likely 0 size 8", "a field has to follow its object"),
  ] {
    expect complaint("{header}{line}") == "line 2: {message}"
  }
}

test "refuses a bad line after an object" {
  object = "object a at 0 size 32 align 8\npointer 8\nmovable 0 size 4 align 4\n"
  for (line, message) in [
    ("object a at 32 size 8 align 8", "there's already an object called a"),
    ("pointer 25", "the pointer doesn't fit in its object"),
    ("pointer 15", "an object's pointers have to be in order, and can't overlap"),
    ("pointer 16 of 8", "didn't expect \"of\""),
    ("pointer 16 end of", "the pointer at a+16: expected its start's offset"),
    (
      "pointer 16 end of -8",
      "the pointer at a+16: expected its start's offset from 0 to 2^56, but found \"-8\"",
    ),
    ("pointer 16 end of 8 end", "didn't expect \"end\""),
    ("pointer 16 external end", "didn't expect \"end\""),
    ("pointer 16 external end of 8", "didn't expect \"end\""),
    ("pointer 16 end external", "didn't expect \"external\""),
    ("pointer 16 end of 8 external", "didn't expect \"external\""),
    ("pointer 25 external", "the pointer doesn't fit in its object"),
    ("pointer 0 external", "an object's pointers have to be in order, and can't overlap"),
    ("movable 28 size 5 align 4", "the field doesn't fit in its object"),
    ("movable 6 size 4 align 4", "the field isn't aligned in its object"),
    ("movable 16 size 4 align 16", "the alignment has to be a power of two, up to its object's"),
    (
      "movable 3 size 1 align 1",
      "an object's movable fields have to be in order, and can't overlap",
    ),
    ("movable 4 size 4 align 4 at 34", "34 isn't a multiple of 4"),
    ("movable 4 size 4 align 4 at 64", "it ends past the image's 64 bytes"),
  ] {
    expect complaint("{header}{object}{line}") == "line 5: {message}"
  }
}

test "refuses bad likely bytes" {
  object = "object a at 0 size 32 align 8\nlikely 8 size 8\nmovable 16 size 4 align 4\n"
  out_of_order = "an object's likely bytes have to be in order, and can't overlap"
  for (line, message) in [
    ("likely 16 size 0", "the size can't be 0"),
    ("likely 0 size 8", out_of_order),
    ("likely 8 size 8", out_of_order),
    ("likely 15 size 1", out_of_order),
    ("likely 16 size 17", "the likely bytes don't fit in their object"),
    (
      "likely 0x100000000000000 size 0x100000000000000",
      "the likely bytes don't fit in their object",
    ),
    ("likely", "expected an offset"),
    ("likely 16 8", "expected \"size\""),
    ("likely 16 size 8 align 8", "didn't expect \"align\""),
  ] {
    expect complaint("{header}{object}{line}") == "line 5: {message}"
  }
}

test "writes a map as it reads one" {
  text = """
    image base 0x1000 page 64
    object list at 16 size 24 align 8
      pointer 0 end of 8
      pointer 8
      pointer 16 end
      movable 0 size 4 align 4 at 40
      movable 4 size 2 align 2
      likely 2 size 8
      likely 10 size 1
    object café at 0 size 5 align 1
    object last at 48 size 16 align 16
      pointer 0
      pointer 8 external
      likely 0 size 8

    """
  (contents, layout) = parse(text, 64)
  expect format(contents, layout) == text
}

test "a base is written as Int.hex writes it" (base: Size) { expect hex(base) == base.hex(1) }
