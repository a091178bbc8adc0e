// Puts blocks one after another, and chooses which skip ahead to their best place in a page.
import ./blocks { Block }
import ./catalog { PageSize }
import ./writers { Teams, Writers }

// Whether a skip pays depends on the blocks that follow, so this many attempts are kept going.
const beam_width = 8

// A block that doesn't come right after the one before it.
data Skip { block: Size, start: Size, previous: Size? }

// One way to place the blocks so far.
data Attempt {
  private_pages: i128 = 0,
  end: Size = 0,
  open: Writers = 0,  // Who writes the page that `end` is on.
  last_skip: Size? = none,
}

pub data Chain {
  starts: List<(Size, Size)>,  // Each block's index and start, in order of position.
  private_pages: i128,         // An estimate, which takes small pieces to be wholly written.
}

// `order` has the indexes of the blocks.
pub fn place(all: [Block], order: [Size], teams: Teams, page_size: PageSize) -> Chain {
  var attempts: List<Attempt> = [Attempt {}], skips = List<Skip>()
  for index in order {
    block = all[index]
    best = attempts[0]
    for edit attempt in attempts {
      attempt = attempt.followed_by(block, attempt.end.round_up(block.align), teams, page_size)
    }

    start = best.end + (block.phase - best.end).floor_mod(page_size)
    skips.push(Skip { block: index, start, previous: best.last_skip })
    attempts.push(Attempt {
      ..best.followed_by(block, start, teams, page_size),
      last_skip: skips.size - 1,
    })

    keep_best(edit attempts, page_size)
  }

  winner = attempts[0]
  Chain {
    starts: starts_with_skips(all, order, skips, winner.last_skip),
    private_pages: winner.private_pages,
  }
}

fn Attempt.followed_by(
  self,
  block: Block,
  start: Size,
  teams: Teams,
  page_size: PageSize,
) -> Attempt {
  end = start + block.size
  (open_page, end_page) = (@end / page_size, end / page_size)
  var next = Attempt { ..self, end, open: if end_page == open_page { @open } else { 0 } }
  for span in block.spans {
    (first, last) = ((start + span.start) / page_size, (start + span.end - 1) / page_size)
    next.private_pages += i128(teams.workers(span.writers)) * (last - first + 1)
    if first == open_page { next.private_pages -= teams.workers(span.writers & @open) }
    if last == end_page { next.open |= span.writers }
  }

  next
}

fn Attempt.ends_like(self, other: Attempt, page_size: PageSize) -> Bool {
  @open == other.open and @end % page_size == other.end % page_size
}

// Leaves the best attempt first. Of two that end alike on a page, the worse can never catch up.
fn keep_best(edit attempts: List<Attempt>, page_size: PageSize) {
  attempts.sort_by(attempt => (attempt.private_pages, attempt.end))
  var kept = 0
  for index in 0..attempts.size {
    attempt = attempts[index]
    if not attempts[..kept].any(better => better.ends_like(attempt, page_size)) {
      attempts[kept] = attempt
      kept += 1
    }
  }

  attempts.truncate(min(kept, beam_width))
}

fn starts_with_skips(
  all: [Block],
  order: [Size],
  skips: [Skip],
  last_skip: Size?,
) -> List<(Size, Size)> {
  var skipped_to = List<Size?>.filled(all.size, none), next = last_skip
  while next is some(index) {
    skipped_to[skips[index].block] = skips[index].start
    next = skips[index].previous
  }

  var starts = List<(Size, Size)>(), end = 0
  for index in order {
    start = skipped_to[index] else end.round_up(all[index].align)
    starts.push((index, start))
    end = start + all[index].size
  }

  starts
}
