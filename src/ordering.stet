// Orders blocks so that neighbors have much the same writers, and can share the pages between them.
import ./blocks { Block }
import ./catalog { PageSize }
import ./writers { Teams, Writers }

// How many blocks are compared for each place. More give slightly better orders, in more time.
const window_size = 256

// Sorts by the reflected Gray code, where each set of writers differs from the next by one team.
// The largest team's blocks are then all in one stretch, and so are the second's.
pub fn sort_by_gray_code(edit sequence: [Block]) {
  claim is_permutation(sequence, old sequence)

  sequence.sort_by(block => {
    var rank = block.writers
    for shift in [1, 2, 4, 8, 16, 32] { rank ^= rank >> shift }
    rank
  })
}

// Returns the blocks' indexes in an order that fills each page with those whose writers are most
// like the page's so far. That helps where there are many teams, so that most blocks are small.
pub fn nearest_first(sorted: [Block], teams: Teams, page_size: PageSize) -> List<Size> {
  claim every index in 0..sorted.size { result.has(index) }

  var window = List<(Writers, Size)>(), order = List<Size>()
  var page_writers = sorted.first()?.writers else 0, page_used = 0
  while order.size < sorted.size {
    invariant order.size + window.size <= sorted.size

    // Each block that has been reached is either ordered or still in the window.
    invariant every index in 0..order.size + window.size {
      order.has(index) or any entry in window { entry.1 == index }
    }

    for next in order.size + window.size..min(order.size + window_size, sorted.size) {
      window.push((sorted[next].writers, next))
    }

    nearest = window.find_min_by(((writers, _)) => teams.distance(writers, page_writers))
    (writers, index) = window.remove(nearest else panic("a block is left"))
    order.push(index)
    page_used += sorted[index].size
    page_writers = if page_used < page_size { page_writers | writers } else { writers }
    page_used %= page_size
  }

  order
}
