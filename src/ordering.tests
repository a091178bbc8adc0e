import ./replay { Workload }
import ./traces { Trace }

// Blocks of half a page, whose writers are given as three bits.
fn blocks_of(sets: [u64]) -> List<Block> {
  sets.map(set => Block { writers: set << 61, size: 32, align: 1, members: [], spans: [] })
}

fn three_teams() -> Teams {
  Teams(Workload([], [12, 11, 10].map(n => Trace {
    name: "",
    workers: u32(n),
    fixes_pointers: false,
  })))
}

test "the Gray code changes one team at a time" {
  var sequence = blocks_of([1, 2, 3, 4, 5, 6, 7])
  sort_by_gray_code(edit sequence)
  expect sequence.map(block => block.writers >> 61)
    == [0b001, 0b011, 0b010, 0b110, 0b111, 0b101, 0b100]
}

test "a block is pulled forward to share a page with one that's like it" {
  expect nearest_first(blocks_of([0b001, 0b010, 0b110, 0b101]), three_teams(), 64) == [0, 3, 2, 1]
}

test "every block is ordered once, even if there are more than the window holds" {
  count = each(0, 1, window_size, 3 * window_size + 1)
  sequence = blocks_of(List.filled_by(count, i => u64(1 + i * i % 7)))
  expect nearest_first(sequence, three_teams(), 64).sorted() == List.filled_by(count, i => Size(i))
}
