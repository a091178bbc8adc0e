import ./map_file
import ./replay { Workload }
import ./traces

// Whether each field of an object of this size is separated. It has fields at 0 and 8.
fn choice(size: Int, trace_text: Str, links: [Link] = []) -> List<Bool> {
  (contents, _) = map_file.parse(
    """
      image base 64 page 64
      object a at 0 size {size} align 8
        movable 0 size 8 align 8
        movable 8 size 8 align 8
      """,
    size,
  )

  fleet = traces.parse(trace_text, contents)
  workload = Workload([], fleet)
  teams = Teams(workload)
  copy choose(contents, links, teams, teams.writers_of_parts(workload, 3))[1..]
}

test "a written field leaves a clean object, and a clean field stays" {
  expect choice(48, "worker web 100\nwrite a 0 8") == [true, false]
}

test "a field stays if its writers change the rest anyway, unless that's on other pages" {
  expect choice(48, "worker web 100\nwrite a 0 8\nwrite a 40 1") == [false, false]
  expect choice(480, "worker web 100\nwrite a 0 8\nwrite a 400 1") == [true, false]
}

test "a field leaves for many workers, though a few change the rest" {
  expect choice(48, "worker web 100\nwrite a 8 8\nworker cron 1\nwrite a 0 48") == [false, true]
}

test "a field leaves as soon as that saves more than its hole costs" {
  expect choice(16, "worker web 1\nwrite a 0 8") == [false, false]
  expect choice(17, "worker web 1\nwrite a 0 8") == [true, false]
}

test "fields stay if they're the whole object" {
  expect choice(16, "worker web 100\nwrite a 0 16") == [false, false]
}

test "a pointer into a field pins it, but a pointer to the object doesn't" {
  for (target_offset, is_end, expected) in [
    (0, false, [true, true]),
    (0, true, [false, true]),
    (7, false, [false, true]),
    (8, false, [true, false]),
    (16, false, [true, true]),
  ] {
    link = Link { holder: 0, offset: 16, target: 0, target_offset, is_end }
    expect choice(480, "worker web 100\nwrite a 0 16", [link]) == expected
  }
}
