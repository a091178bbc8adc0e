import ./traces { Trace, Write }

fn writes_to(parts: [Size]) -> List<Write> { parts.map(part => Write { part, offset: 0, size: 1 }) }

test "a part's writers are those who write it, or fix a pointer in it" {
  workload = Workload {
    fixes: writes_to([3]),
    traces: [
      Trace { name: "few", workers: 2, fixes_pointers: false, writes: writes_to([0, 1, 1]) },
      Trace { name: "many", workers: 30, fixes_pointers: true, writes: writes_to([1]) },
      Trace { name: "absent", workers: 0, fixes_pointers: true, writes: writes_to([2]) },
    ],
  }

  teams = Teams(workload)
  writers = teams.writers_of_parts(workload, 5)
  expect writers.map(set => set >> 62) == [0b01, 0b11, 0, 0b10, 0]
  expect writers.map(set => teams.workers(set)) == [2, 32, 0, 30, 0]
}

test "every worker is in one team, however many traces there are" {
  count = each(1, 8, 9, 64, 65, 200)
  fleet =
    List.filled_by(count, i => Trace { name: "{i}", workers: u32(i + 1), fixes_pointers: true })
  teams = Teams(Workload([], fleet))
  expect teams.workers(u64.max_value()) == count * (count + 1) / 2
  expect Set.of(teams.of_trace).size == min(count, 64)
  expect teams.of_trace.is_sorted()
  expect teams.workers(teams.of_trace[count - 1]) == count
}

test "the likely bytes have a team of their own, however many traces there are" {
  count = each(1, 62, 63, 64, 65, 200)
  fleet =
    List.filled_by(count, i => Trace { name: "{i}", workers: u32(i + 1), fixes_pointers: true })
  teams = Teams(Workload([], fleet, writes_to([0])))
  expect teams.of_trace.all(team => 0 < team < teams.likely)
  expect Set.of(teams.of_trace).size == min(count, 63)
  expect teams.copies(teams.likely) == count * (count + 1) / 2
  expect teams.copies(u64.max_value()) == count * (count + 1)
}

test "a distance is what each set adds to the other" (a: u8, b: u8, has_likely: Bool) {
  fleet = List.filled_by(7, i => Trace { name: "{i}", workers: u32(3 << i), fixes_pointers: true })
  teams = Teams(Workload([], fleet, writes_to(if has_likely { [0] } else { [] })))
  (these, those) = (u64(a) << 56, u64(b) << 56)
  expect teams.distance(these, those)
    == teams.added_copies(these, those) + teams.added_copies(those, these)
}
