// Decides between the original arrangement and a new one.
import ./catalog { Catalog, Layout }
import ./image { Image }
import ./planner
import ./replay { Usage, Workload, measure }
import ./rewrite
import ./rules

// What one fleet needs with each layout.
pub data Comparison { original: Usage, proposed: Usage }

pub data Outcome {
  sampled: Comparison,
  checked: Comparison?,  // It's none if there are no check traces.
  verdict: Verdict,
}

pub type Verdict = rearranged(Image) | kept(Drawback)

// Why the original is kept. If there are several reasons, it's the first of these.
pub type Drawback = no_saving_on_samples | no_saving_on_checks | covers_external

// The worst case plays no part in this.
fn Comparison.is_saving(self) -> Bool { @proposed.total() < @original.total() }

pub fn arrange(
  contents: Catalog,
  original: Image,
  samples: Workload,
  checks: Workload?,
) -> Outcome {
  proved require original.is_of(contents) and samples.is_for(contents, original)
  proved require if checks is some(unseen) { unseen.is_for(contents, original) }

  // The proposal is the planner's, which never sees the check traces. It's counted exactly, for
  // both fleets, even if it isn't chosen.
  claim result.sampled.is_exact(
    contents,
    original,
    samples,
    planner.plan(contents, original.links, samples),
  )
  claim match checks {
    some(unseen) => result.checked is some(checked)
      and checked.is_exact(
        contents,
        original,
        unseen,
        planner.plan(contents, original.links, samples),
      )
    none => result.checked is none
  }

  // The original is kept unless the proposal uses less memory for each fleet, in shared and private
  // pages together, and covers no external address.
  claim (result.verdict is :rearranged(_))
    == (result.sampled.has_fewer_pages()
      and if result.checked is some(checked) { checked.has_fewer_pages() }
      and image.clears_externals(
        planner.plan(contents, original.links, samples),
        contents,
        original.links,
      ))

  // The reason that's given is the first that applies.
  claim (result.verdict is :kept(:no_saving_on_samples)) == not result.sampled.has_fewer_pages()
  claim (result.verdict is :kept(:no_saving_on_checks))
    == (result.sampled.has_fewer_pages()
      and result.checked is some(checked)
      and not checked.has_fewer_pages())

  // The image that's handed over is that proposal, and has the same objects.
  claim if result.verdict is :rearranged(moved) {
    moved.layout == planner.plan(contents, original.links, samples)
      and moved
        == rewrite.rearranged(contents, original, planner.plan(contents, original.links, samples))
      and moved.is_of(contents)
      and moved.links == original.links
      and rules.keeps_all(contents, original, moved.layout, moved.bytes)
  }

  layout = planner.plan(contents, original.links, samples)
  sampled = compare(contents, original, samples, layout)
  checked = checks.map(unseen => compare(contents, original, unseen, layout))
  verdict: Verdict = if not sampled.is_saving() {
    :kept(:no_saving_on_samples)
  } else if checked is some(counts) and not counts.is_saving() {
    :kept(:no_saving_on_checks)
  } else if original.would_cover_external(contents, layout) {
    :kept(:covers_external)
  } else {
    :rearranged(rewrite.rearranged(contents, original, layout))
  }

  Outcome { sampled, checked, verdict }
}

fn compare(contents: Catalog, original: Image, workload: Workload, layout: Layout) -> Comparison {
  proved require original.is_of(contents) and workload.is_for(contents, original)
  claim result.is_exact(contents, original, workload, layout)

  Comparison {
    original: measure(workload, original.layout, contents.page_size),
    proposed: measure(workload, layout, contents.page_size),
  }
}

// Whether it has this fleet's exact counts, for the original and for this layout.
pub spec fn Comparison.is_exact(
  self,
  contents: Catalog,
  original: Image,
  workload: Workload,
  layout: Layout,
) -> Bool {
  rules.is_exact(@original, contents, original, workload.traces, original.layout)
    and rules.is_exact(@proposed, contents, original, workload.traces, layout)
}

pub spec fn Comparison.has_fewer_pages(self) -> Bool {
  @proposed.shared + @proposed.private < @original.shared + @original.private
}
