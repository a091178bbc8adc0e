import ./fixtures { Fixture }

// Whether each field of an object of this size is separated. It has fields at 0 and 8.
fn choice(size: Int, trace_text: Str, links: [Link] = [], likely: Str = "") -> List<Bool> {
  map = """
    image base 64 page 64
    object a at 0 size {size} align 8
      movable 0 size 8 align 8
      movable 8 size 8 align 8
      {likely}
    """
  heap = Fixture(map, size, trace_text)
  copy choose(heap.survey(), unpinned_fields(heap.contents, links), :no_padding)[1..]
}

test "a written field leaves a clean object, and a clean field stays" {
  expect choice(48, "worker web 100\nwrite a 0 8") == [true, false]
}

test "a field stays if its writers change the rest anyway, unless that's on other pages" {
  expect choice(48, "worker web 100\nwrite a 0 8\nwrite a 40 1") == [false, false]
  expect choice(480, "worker web 100\nwrite a 0 8\nwrite a 400 1") == [true, false]
}

test "a field leaves for many workers, though a few change the rest" {
  expect choice(48, "worker web 100\nwrite a 8 8\nworker cron 1\nwrite a 0 48") == [false, true]
}

test "a field leaves as soon as that saves more than its hole costs" {
  expect choice(16, "worker web 1\nwrite a 0 8") == [false, false]
  expect choice(17, "worker web 1\nwrite a 0 8") == [true, false]
}

test "fields stay if they're the whole object" {
  expect choice(16, "worker web 100\nwrite a 0 16") == [false, false]
}

test "a pointer into a field pins it, but a pointer to the object doesn't" {
  for (target_offset, is_end, expected) in [
    (0, false, [true, true]),
    (0, true, [false, true]),
    (7, false, [false, true]),
    (8, false, [true, false]),
    (16, false, [true, true]),
  ] {
    spot = image.Spot { object: 0, offset: target_offset, is_end }
    link = Link { holder: 0, offset: 16, target: :inside(spot) }
    expect choice(480, "worker web 100\nwrite a 0 16", [link]) == expected
  }
}

test "an external pointer pins no field, even with the address of one" {
  // A real image with such a link is refused before it gets here.
  address: u64 = 64 + each(1, 9)
  link = Link { holder: 0, offset: 16, target: :external(address) }
  expect choice(480, "worker web 100\nwrite a 0 16", [link]) == [true, true]
}

test "a field with likely bytes leaves, unless the rest of its object has some too" {
  expect choice(48, "worker web 100", likely: "likely 9 size 1") == [false, true]
  expect choice(48, "worker web 100", likely: "likely 9 size 8") == [false, false]
  expect choice(48, "worker web 0", likely: "likely 9 size 1") == [false, false]
}

test "a likely field stays if every worker changes the rest anyway" {
  samples = "worker web 100\nwrite a 40 1"
  expect choice(48, samples, likely: "likely 0 size 8") == [false, false]
  expect choice(48, "{samples}\nworker mail 100", likely: "likely 0 size 8") == [true, false]
}

test "a written field still leaves an object that's likely as a whole" {
  expect choice(48, "worker web 100\nwrite a 0 8", likely: "likely 0 size 48") == [true, false]
}

test "padding counts as the guess says" {
  map = """
    image base 64 page 64
    object a at 0 size 8 align 32
      movable 0 size 8 align 8
    object b at 32 size 16 align 32
      movable 0 size 8 align 32
    """
  heap = Fixture(map, 48, "worker web 100\nwrite a 0 8\nwrite b 0 8")
  choices = [Guess.no_padding, :object_padding, :all_padding].map(guess => {
    separated = choose(heap.survey(), unpinned_fields(heap.contents, []), guess)
    (separated[1], separated[3])
  })

  expect choices == [(false, true), (true, true), (true, false)]
}

test "fields with few other writers can stay together, though one with many leaves" {
  web_and_cron = "worker web 100\nwrite a 0 24\nwrite a 56 1\nworker cron 20\nwrite a 0 24"
  fields = [0, 8, 16, 24].map(offset => "movable {offset} size 8 align 8\n").join("")
  map = "image base 64 page 64\nobject a at 0 size 64 align 8\n{fields}"
  heap = Fixture(map, 64, "{web_and_cron}\nworker api 100\nwrite a 24 8")
  separated = choose(heap.survey(), unpinned_fields(heap.contents, []), :object_padding)
  expect separated[1..] == [false, false, false, true]
}
