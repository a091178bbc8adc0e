// Puts blocks one after another, and chooses which skip ahead to their best place in a page.
import ./blocks { Block }
import ./catalog { PageSize, is_aligned }
import ./writers { Teams, Writers }

// Whether a skip pays depends on the blocks that follow, so this many attempts are kept going.
const beam_width = 8

// A block that doesn't come right after the one before it.
data Skip { block: Size, previous: Size? }

// One way to place the blocks so far.
data Attempt {
  private_pages: i128 = 0,
  end: Size = 0,
  open: Writers = 0,  // Who writes the page that `end` is on.
  last_skip: Size? = none,
}

pub data Chain {
  starts: List<(Size, Size)>,  // Each block's index and start, in order of position.

  // An estimate, which includes any worst case. It takes small pieces to be wholly written, and
  // counts a large piece's likely bytes apart from its other writes.
  private_pages: i128,
}

// Each block is aligned, and ends before any later one starts.
pub spec fn are_chained(starts: [(Size, Size)], all: [Block]) -> Bool {
  every i, entry in starts {
    entry.0 < all.size
      and is_aligned(entry.1, all[entry.0].align)
      and every later in i + 1..starts.size { entry.1 + all[entry.0].size <= starts[later].1 }
  }
}

pub spec fn can_skip(all: [Block], page_size: PageSize) -> Bool {
  every block in all {
    block.align <= page_size and is_aligned(block.phase, block.align)
  }
}

// `order` has the indexes of the blocks.
pub fn place(all: [Block], order: [Size], teams: Teams, page_size: PageSize) -> Chain {
  claim result.starts.size == order.size and every i, index in order { result.starts[i].0 == index }
  claim if can_skip(all, page_size) { are_chained(result.starts, all) }

  var attempts: List<Attempt> = [Attempt {}], skips = List<Skip>()
  for index in order {
    block = all[index]
    best = attempts[0]
    for edit attempt in attempts {
      attempt = attempt.followed_by(block, attempt.end.round_up(block.align), teams, page_size)
    }

    start = skipped_start(block, best.end, page_size)
    skips.push(Skip { block: index, previous: best.last_skip })
    attempts.push(Attempt {
      ..best.followed_by(block, start, teams, page_size),
      last_skip: skips.size - 1,
    })

    keep_best(edit attempts, page_size)
  }

  winner = attempts[0]
  Chain {
    starts: starts_with_skips(all, order, skips, winner.last_skip, page_size),
    private_pages: winner.private_pages,
  }
}

// The first position from `end` on that's at the block's best place in a page.
fn skipped_start(block: Block, end: Size, page_size: PageSize) -> Size {
  claim result >= end
  claim if block.align <= page_size and is_aligned(block.phase, block.align) {
    is_aligned(result, block.align)
  }

  end + (block.phase - end).floor_mod(page_size)
}

fn Attempt.followed_by(
  self,
  block: Block,
  start: Size,
  teams: Teams,
  page_size: PageSize,
) -> Attempt {
  end = start + block.size
  (open_page, end_page) = (@end / page_size, end / page_size)
  var next = Attempt { ..self, end, open: if end_page == open_page { @open } else { 0 } }
  for span in block.spans {
    (first, last) = ((start + span.start) / page_size, (start + span.end - 1) / page_size)
    next.private_pages += teams.added_copies(
      span.writers,
      if first == open_page { @open } else { 0 },
    )
    next.private_pages += i128(teams.copies(span.writers)) * (last - first)
    if last == end_page { next.open |= span.writers }
  }

  next
}

fn Attempt.ends_like(self, other: Attempt, page_size: PageSize) -> Bool {
  @open == other.open and @end % page_size == other.end % page_size
}

// Leaves the best attempt first. Of two that end alike on a page, the worse can never catch up.
fn keep_best(edit attempts: List<Attempt>, page_size: PageSize) {
  attempts.sort_by(attempt => (attempt.private_pages, attempt.end))
  var kept = 0
  for index in 0..attempts.size {
    attempt = attempts[index]
    if not attempts[..kept].any(better => better.ends_like(attempt, page_size)) {
      attempts[kept] = attempt
      kept += 1
    }
  }

  attempts.truncate(min(kept, beam_width))
}

fn starts_with_skips(
  all: [Block],
  order: [Size],
  skips: [Skip],
  last_skip: Size?,
  page_size: PageSize,
) -> List<(Size, Size)> {
  claim result.size == order.size and every i, index in order { result[i].0 == index }
  claim if can_skip(all, page_size) { are_chained(result, all) }

  var has_skipped = List.filled(all.size, false), next = last_skip
  while next is some(index) {
    has_skipped[skips[index].block] = true
    next = skips[index].previous
  }

  var starts = List<(Size, Size)>(), end: Size = 0
  for at, index in order {
    invariant starts.size == at and every i in 0..at { starts[i].0 == order[i] }
    invariant every entry in starts { entry.0 < all.size and entry.1 + all[entry.0].size <= end }
    invariant if can_skip(all, page_size) { are_chained(starts, all) }

    start = if has_skipped[index] {
      skipped_start(all[index], end, page_size)
    } else {
      end.round_up(all[index].align)
    }

    starts.push((index, start))
    end = start + all[index].size
  }

  starts
}
