// Decides between the original arrangement and a new one.
import ./catalog { Catalog, Layout }
import ./image { Image }
import ./planner
import ./replay { Usage, Workload, measure }
import ./rewrite
import ./rules

// What one fleet needs with each layout.
pub data Comparison { original: Usage, proposed: Usage }

pub data Outcome {
  sampled: Comparison,
  checked: Comparison?,  // It's none if there are no check traces.
  replacement: Image?,   // It's none if the original is kept.
}

// The worst case plays no part in this.
pub fn Comparison.is_saving(self) -> Bool { @proposed.total() < @original.total() }

pub fn arrange(
  contents: Catalog,
  original: Image,
  samples: Workload,
  checks: Workload?,
) -> Outcome {
  proved require original.is_of(contents) and samples.is_for(contents, original)
  proved require if checks is some(unseen) { unseen.is_for(contents, original) }

  // The proposal is the planner's, which never sees the check traces. It's counted exactly, for
  // both fleets, even if it isn't chosen.
  claim result.sampled.is_exact(
    contents,
    original,
    samples,
    planner.plan(contents, original.links, samples),
  )
  claim match checks {
    some(unseen) => result.checked is some(checked)
      and checked.is_exact(
        contents,
        original,
        unseen,
        planner.plan(contents, original.links, samples),
      )
    none => result.checked is none
  }

  // The original is kept unless the proposal uses less memory for each fleet, in shared and private
  // pages together, and covers no external address.
  claim (result.replacement is not none)
    == (result.sampled.has_fewer_pages()
      and if result.checked is some(checked) { checked.has_fewer_pages() }
      and image.clears_externals(
        planner.plan(contents, original.links, samples),
        contents,
        original.links,
      ))

  // The image that's handed over is that proposal, and has the same objects.
  claim if result.replacement is some(moved) {
    moved.layout == planner.plan(contents, original.links, samples)
      and moved
        == rewrite.rearranged(contents, original, planner.plan(contents, original.links, samples))
      and moved.is_of(contents)
      and moved.links == original.links
      and rules.keeps_all(contents, original, moved.layout, moved.bytes)
  }

  layout = planner.plan(contents, original.links, samples)
  sampled = compare(contents, original, samples, layout)
  checked = checks.map(unseen => compare(contents, original, unseen, layout))
  is_smaller = sampled.is_saving() and (checked?.is_saving() else true)
  replacement = if is_smaller and not original.would_cover_external(contents, layout) {
    rewrite.rearranged(contents, original, layout)
  } else {
    none
  }

  Outcome { sampled, checked, replacement }
}

fn compare(contents: Catalog, original: Image, workload: Workload, layout: Layout) -> Comparison {
  proved require original.is_of(contents) and workload.is_for(contents, original)
  claim result.is_exact(contents, original, workload, layout)

  Comparison {
    original: measure(workload, original.layout, contents.page_size),
    proposed: measure(workload, layout, contents.page_size),
  }
}

// Whether it has this fleet's exact counts, for the original and for this layout.
pub spec fn Comparison.is_exact(
  self,
  contents: Catalog,
  original: Image,
  workload: Workload,
  layout: Layout,
) -> Bool {
  rules.is_exact(@original, contents, original, workload.traces, original.layout)
    and rules.is_exact(@proposed, contents, original, workload.traces, layout)
}

pub spec fn Comparison.has_fewer_pages(self) -> Bool {
  @proposed.shared + @proposed.private < @original.shared + @original.private
}
