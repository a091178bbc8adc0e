// Counts the pages that a fleet of workers needs with a given layout.
part proofs/replay

import ./catalog { Catalog, Layout, Line, PageSize, pointer_size }
import ./image { Image, Link, not_null }
import ./rules
import ./traces { Trace, Write, are_cut_from, has_byte }

// Everything that's written to the image after it's mapped.
pub data Workload {
  fixes: List<Write>,
  traces: List<Trace>,
  likely: List<Write> = [],  // What any worker may write, whatever its trace says.
}

pub fn Workload.new(
  links: [Link],
  take fleet: List<Trace>,
  take likely: List<Write> = [],
) -> Workload {
  claim are_fixes_of(result.fixes, links) and identical(result.traces, old fleet)
  claim result.likely == old likely

  fixes = links.map(link => Write { part: link.holder, offset: link.offset, size: pointer_size })
  Workload { fixes, traces: fleet, likely }
}

// Whether it has what the traces and the `likely` lines name, and a fix for each of the image's
// links.
pub spec fn Workload.is_for(self, contents: Catalog, original: Image) -> Bool {
  are_fixes_of(@fixes, original.links)
    and are_cut_from(@likely, contents.likely, contents)
    and every trace in @traces { trace.keeps_lines(contents) }
}

// Each fix writes all 8 bytes of its link's pointer.
pub spec fn are_fixes_of(fixes: [Write], links: [Link]) -> Bool {
  fixes.size == links.size and every i, link in links {
    fixes[i].part == link.holder and fixes[i].offset == link.offset and fixes[i].size == 8
  }
}

// All in pages.
pub data Usage {
  shared: Size,              // The one copy of the whole image.
  fixed: Size,               // What the pointer fixes alone change.
  per_worker: List<Size>,    // What one worker changes, for each trace.
  private: i128,             // What all the workers change.
  worst: WorstCase? = none,  // It's none if no byte is likely.
}

// What's needed if every worker also writes every likely byte.
pub data WorstCase {
  likely: Size,  // What the likely writes alone change.
  per_worker: List<Size>,
  total: i128,  // Shared and private together.
}

pub fn Usage.total(self) -> i128 { @shared + @private }

pub fn measure(workload: Workload, layout: Layout, page_size: PageSize) -> Usage {
  claim (result.shared - 1) * page_size < layout.size <= result.shared * page_size
  claim result.fixed == pages_changed(workload.fixes, [], layout, page_size, result.shared)
  claim result.per_worker.size == workload.traces.size
  claim every i, trace in workload.traces {
    result.per_worker[i] == private_pages(workload, trace, layout, page_size, result.shared)
  }

  claim result.private == range_list(0, workload.traces.size)
    .sum(i => workload.traces[i].workers * result.per_worker[i])

  // So the counts are those of the bytes that the traces name, and of the pointers that aren't
  // null.
  claim every contents: Catalog, original: Image {
    if contents.page_size == page_size
        and original.is_of(contents)
        and workload.is_for(contents, original) {
      rules.is_exact(result, contents, original, workload.traces, layout)
    }
  } by {
    counts_named_bytes(workload, contents, original, layout, result.shared)
    counts_likely_bytes(workload, contents, original, layout, result.shared)
  }

  page_count = layout.size.ceil_div(page_size)
  untouched = PageSet { run_ends: List.filled(page_count, 0) }
  var fixed = copy untouched
  fixed.add(workload.fixes, layout, page_size)

  per_worker = count_each(workload.traces, untouched, fixed, layout, page_size)
  Usage {
    shared: page_count,
    fixed: fixed.count(),
    per_worker,
    private: count_all(workload.traces, per_worker),
    worst: worst_case(workload, layout, page_size, page_count),
  }
}

fn worst_case(
  workload: Workload,
  layout: Layout,
  page_size: PageSize,
  page_count: Size,
) -> WorstCase? {
  claim (result is none) == workload.likely.is_empty()
  claim if result is some(worst) {
    worst.likely == pages_changed(workload.likely, [], layout, page_size, page_count)
      and worst.per_worker.size == workload.traces.size
      and (every i, trace in workload.traces {
        worst.per_worker[i] == worst_pages(workload, trace, layout, page_size, page_count)
      })
      and worst.total
        == page_count + range_list(0, workload.traces.size)
          .sum(i => workload.traces[i].workers * worst.per_worker[i])
  }

  if workload.likely.is_empty() { return none }
  var likely = PageSet { run_ends: List.filled(page_count, 0) }
  likely.add(workload.likely, layout, page_size)
  var fixed = copy likely
  fixed.add(workload.fixes, layout, page_size)

  per_worker = count_each(workload.traces, likely, fixed, layout, page_size)
  WorstCase {
    likely: likely.count(),
    per_worker,
    total: page_count + count_all(workload.traces, per_worker),
  }
}

// Counts the pages of one worker of each kind. It begins with `fixed` if it fixes pointers, and
// otherwise with `unfixed`.
fn count_each(
  fleet: [Trace],
  unfixed: PageSet,
  fixed: PageSet,
  layout: Layout,
  page_size: PageSize,
) -> List<Size> {
  claim result.size == fleet.size
  claim every i, trace in fleet {
    result[i] == pages_after(
      if trace.fixes_pointers { fixed } else { unfixed },
      trace.writes,
      layout,
      page_size,
    )
  }

  var per_worker = List<Size>()
  for trace in fleet {
    var changed = copy if trace.fixes_pointers { fixed } else { unfixed }
    changed.add(trace.writes, layout, page_size)
    per_worker.push(changed.count())
  }

  per_worker
}

fn count_all(fleet: [Trace], per_worker: [Size]) -> i128 {
  claim result == range_list(0, fleet.size).sum(i => fleet[i].workers * per_worker[i])

  var pages = i128(0)
  for i, trace in fleet { pages += i128(trace.workers) * per_worker[i] }
  pages
}

spec fn pages_after(begun: PageSet, writes: [Write], layout: Layout, page_size: PageSize) -> Int {
  range_list(0, begun.run_ends.size)
    .count(page => begun.has(page) or is_changed(writes, layout, page_size, page))
}

spec fn worst_pages(
  workload: Workload,
  trace: Trace,
  layout: Layout,
  page_size: PageSize,
  page_count: Int,
) -> Int {
  range_list(0, page_count).count(
    page => is_changed(workload.likely, layout, page_size, page)
      or (trace.fixes_pointers and is_changed(workload.fixes, layout, page_size, page))
      or is_changed(trace.writes, layout, page_size, page)
  )
}

spec fn private_pages(
  workload: Workload,
  trace: Trace,
  layout: Layout,
  page_size: PageSize,
  page_count: Int,
) -> Int {
  if trace.fixes_pointers {
    pages_changed(workload.fixes, trace.writes, layout, page_size, page_count)
  } else {
    pages_changed([], trace.writes, layout, page_size, page_count)
  }
}

// How many of the image's pages have a byte that's fixed or written.
spec fn pages_changed(
  fixes: [Write],
  writes: [Write],
  layout: Layout,
  page_size: PageSize,
  page_count: Int,
) -> Int {
  range_list(0, page_count).count(
    page => is_changed(fixes, layout, page_size, page)
      or is_changed(writes, layout, page_size, page)
  )
}

spec fn is_changed(writes: [Write], layout: Layout, page_size: PageSize, page: Int) -> Bool {
  any write in writes { lands_on(write, layout, page_size, page) }
}

// Whether the page is between those of the write's first and last bytes.
spec fn lands_on(write: Write, layout: Layout, page_size: PageSize, page: Int) -> Bool {
  first_byte = (layout.starts.get(write.part) else 0) + write.offset
  first_byte / page_size <= page <= (first_byte + write.size - 1) / page_size
}

// For each page, the end of the longest run of changed pages that a write has begun there. So a
// write takes one step, however many pages it covers.
type PageSet { run_ends: List<Size> }

spec fn PageSet.has(self, page: Int) -> Bool {
  any first in 0..@run_ends.size { first <= page < @run_ends[first] }
}

fn PageSet.add(edit self, writes: [Write], layout: Layout, page_size: PageSize) {
  claim @run_ends.size == old @run_ends.size
  claim every page: Int {
    @has(page) == ((old self).has(page) or is_changed(writes, layout, page_size, page))
  }

  for write in writes {
    first_byte = layout.starts[write.part] + write.offset
    edit end = @run_ends[first_byte / page_size]
    end = max(end, (first_byte + write.size - 1) / page_size + 1)
  }
}

fn PageSet.count(self) -> Size {
  claim result == range_list(0, @run_ends.size).count(page => @has(page))

  var count = 0, farthest = 0
  for page, end in @run_ends {
    invariant every first in 0..page { @run_ends[first] <= farthest }
    invariant farthest == 0 or any first in 0..page { @run_ends[first] == farthest }

    farthest = max(farthest, end)
    count += Int(page < farthest)
  }

  count
}
