// Decides between the original arrangement and a new one.
import ./catalog { Catalog }
import ./image { Image }
import ./planner
import ./replay { Usage, Workload, measure }
import ./rewrite
import ./rules

pub data Outcome {
  original: Usage,
  proposed: Usage,
  replacement: Image?,  // It's none if the original is kept.
}

pub fn arrange(contents: Catalog, original: Image, workload: Workload) -> Outcome {
  proved require original.is_of(contents) and workload.is_for(contents, original)
  claim result.original == measure(workload, original.layout, contents.page_size)
  claim rules.is_exact(result.original, contents, original, workload.traces, original.layout)

  // The proposal is the planner's, and it's counted exactly even if it isn't chosen.
  claim rules.is_exact(
    result.proposed,
    contents,
    original,
    workload.traces,
    planner.plan(contents, original.links, workload),
  )

  // The original is kept unless the proposal uses less memory, in shared and private pages
  // together.
  claim (result.replacement is not none)
    == (result.proposed.shared + result.proposed.private
      < result.original.shared + result.original.private)

  // The proposal's counts are those of the image that's handed over, which has the same objects.
  claim if result.replacement is some(moved) {
    result.proposed == measure(workload, moved.layout, contents.page_size)
      and rules.is_exact(result.proposed, contents, original, workload.traces, moved.layout)
      and moved.is_of(contents)
      and moved.links == original.links
      and rules.keeps_all(contents, original, moved.layout, moved.bytes)
  }

  layout = planner.plan(contents, original.links, workload)
  before = measure(workload, original.layout, contents.page_size)
  after = measure(workload, layout, contents.page_size)
  replacement = if after.total() < before.total() {
    rewrite.rearranged(contents, original, layout)
  } else {
    none
  }

  Outcome { original: before, proposed: after, replacement }
}
