// The text of the reports and the warnings that are printed for the user.
import printf
import unicode
import ./arrange { Comparison, Drawback, Outcome }
import ./catalog { Catalog, Layout, PageSize, Pointer }
import ./image { Image }
import ./replay { Usage, Workload, WorstCase }
import ./traces { Trace }

pub fn comparison(contents: Catalog, fleet: [Trace], checks: Workload?, outcome: Outcome) -> Text {
  var text = "{usage_table(fleet, contents.page_size, columns_of(outcome.sampled))}\n"
  if checks is some(unseen) and outcome.checked is some(checked) {
    rows = usage_rows("check traces", unseen.traces, contents.page_size, columns_of(checked))
    text.add("{aligned(rows)}\n")
  }

  "{text}{verdict(contents, outcome)}\n"
}

fn columns_of(counts: Comparison) -> List<(Str, Usage)> {
  [("original", counts.original), ("proposed", counts.proposed)]
}

fn verdict(contents: Catalog, outcome: Outcome) -> Text {
  match outcome.verdict {
    :rearranged(moved) => summary(contents, moved.layout, outcome)
    :kept(drawback) => "Kept the original, as the proposal {describe(drawback)}."
  }
}

fn summary(contents: Catalog, layout: Layout, outcome: Outcome) -> Text {
  var separated = 0
  for id, part in contents.parts { separated += Int(layout.is_separated(id, part)) }
  var text = "Rearranged the image, with {separated.with_noun("field", "fields")} separated."
  text.add(" It saves {saving(outcome.sampled, contents.page_size)}.")
  if outcome.checked is some(checked) {
    text.add("\nOn the check traces it saves {saving(checked, contents.page_size)}.")
  }

  text
}

table describe(drawback: Drawback) -> Str {
  :no_saving_on_samples => "doesn't use less total memory"
  :no_saving_on_checks  => "doesn't use less total memory on the check traces"
  :covers_external      => "would cover an external address"
}

fn saving(counts: Comparison, page_size: PageSize) -> Text {
  saved = counts.original.total() - counts.proposed.total()
  tenths = saved * 1000 / counts.original.total()
  "{memory(saved, page_size)} ({tenths / 10}.{tenths % 10}%)"
}

// What the user should check once this image has been rearranged.
pub fn warnings(contents: Catalog, original: Image) -> List<Text> {
  proved require original.is_of(contents)

  var found = List<Text>()
  strays = original.stray_bytes(contents)
  if strays > 0 { found.push(warning_of_strays(strays)) }
  ends = original.doubtful_ends(contents)
  if ends.first() is some(first) { found.push(warning_of_ends(contents, ends.size, first)) }
  found
}

// They're usually just dirty padding, but the map may have missed an object.
fn warning_of_strays(count: Int) -> Text {
  "left out {count.with_noun("nonzero byte", "nonzero bytes")} that no object has"
}

// It's only a warning, since a full array's end may hold the address of the next object too.
fn warning_of_ends(contents: Catalog, count: Int, first: Pointer) -> Text {
  amount = count.with_noun(
    "bare end may be the end of an empty array",
    "bare ends may be the ends of empty arrays",
  )

  place = "{contents.describe(first.owner)}+{first.offset}"
  advice = "Mark such an end with \"end of START\", or its array may get a false length."
  "{amount}. The first is at {place}. {advice}"
}

// A table with a titled column for each layout, and any worst case at its foot.
pub fn usage_table(fleet: [Trace], page_size: PageSize, columns: [(Str, Usage)]) -> Text {
  cases = columns.filter_map(((_, usage)) => usage.worst)
  aligned(usage_rows("", fleet, page_size, columns) + worst_rows(fleet, cases))
}

fn aligned(rows: [List<Text>]) -> Text {
  unicode.format_table(rows, List.filled_by(rows[0].size, i => if i == 0 { :left } else { :right }))
}

fn usage_rows(
  corner: Str,
  fleet: [Trace],
  page_size: PageSize,
  columns: [(Str, Usage)],
) -> List<List<Text>> {
  var rows = [row(corner, "workers", columns.map(((title, _)) => copy title))].list()
  usages = columns.map(((_, usage)) => usage)
  rows.push(row("pages with pointer fixes", "", usages.map(usage => "{usage.fixed}")))
  for i, trace in fleet {
    rows.push(
      row(
        "private pages of each {trace.name}",
        "{trace.workers}",
        usages.map(usage => "{usage.per_worker[i]}"),
      )
    )
  }

  workers = fleet.sum(trace => Int(trace.workers))
  rows.extend([
    row("private pages in all", "{workers}", usages.map(usage => "{usage.private}")),
    row("shared pages", "", usages.map(usage => "{usage.shared}")),
    row("total pages", "", usages.map(usage => "{usage.total()}")),
    row("private memory", "", usages.map(usage => memory(usage.private, page_size))),
    row("total memory", "", usages.map(usage => memory(usage.total(), page_size))),
  ])

  rows
}

fn worst_rows(fleet: [Trace], cases: [WorstCase]) -> List<List<Text>> {
  if cases.is_empty() { return [] }
  var rows = [row("pages with likely writes", "", cases.map(worst => "{worst.likely}"))].list()
  for i, trace in fleet {
    cells = cases.map(worst => "{worst.per_worker[i]}")
    rows.push(row("worst case of each {trace.name}", "{trace.workers}", cells))
  }

  rows.push(row("worst total pages", "", cases.map(worst => "{worst.total}")))
  rows
}

fn row(label: Str, workers: Str, cells: [Text]) -> List<Text> {
  var all: List<Text> = [label, workers]
  all.extend(cells)
  all
}

fn memory(pages: i128, page_size: PageSize) -> Text {
  bytes = pages * page_size
  if Int.of(bytes) is some(n) { printf.format_size(n, :binary) } else { "{bytes} B" }
}

expect memory(3, 4096) == "12.0 KiB"
expect memory(i128(1) << 40, 1 << 30) == "1180591620717411303424 B"
