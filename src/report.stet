// The text that's printed for the user.
import printf
import unicode
import ./arrange { Outcome }
import ./catalog { Catalog, PageSize }
import ./replay { Usage, WorstCase }
import ./traces { Trace }

pub fn comparison(contents: Catalog, fleet: [Trace], outcome: Outcome) -> Text {
  columns = [("original", outcome.original), ("proposed", outcome.proposed)]
  "{usage_table(fleet, contents.page_size, columns)}\n{verdict(contents, outcome)}\n"
}

fn verdict(contents: Catalog, outcome: Outcome) -> Text {
  moved = outcome.replacement
    else return "Kept the original, as the proposal doesn't use less total memory."

  var separated = 0
  for id, part in contents.parts { separated += Int(moved.layout.is_separated(id, part)) }
  saved = outcome.original.total() - outcome.proposed.total()
  tenths = saved * 1000 / outcome.original.total()
  saving = "{memory(saved, contents.page_size)} ({tenths / 10}.{tenths % 10}%)"
  "Rearranged the image, with {separated.with_noun("field", "fields")} separated. It saves {saving}."
}

// A table with a titled column for each layout.
pub fn usage_table(fleet: [Trace], page_size: PageSize, columns: [(Str, Usage)]) -> Text {
  var rows = [row("", "workers", columns.map(((title, _)) => copy title))].list()
  usages = columns.map(((_, usage)) => usage)
  rows.push(row("pages with pointer fixes", "", usages.map(usage => "{usage.fixed}")))
  for i, trace in fleet {
    rows.push(
      row(
        "private pages of each {trace.name}",
        "{trace.workers}",
        usages.map(usage => "{usage.per_worker[i]}"),
      )
    )
  }

  workers = fleet.sum(trace => Int(trace.workers))
  rows.extend([
    row("private pages in all", "{workers}", usages.map(usage => "{usage.private}")),
    row("shared pages", "", usages.map(usage => "{usage.shared}")),
    row("total pages", "", usages.map(usage => "{usage.total()}")),
    row("private memory", "", usages.map(usage => memory(usage.private, page_size))),
    row("total memory", "", usages.map(usage => memory(usage.total(), page_size))),
  ])

  rows.append(worst_rows(fleet, usages.filter_map(usage => usage.worst)))
  unicode.format_table(rows, List.filled_by(2 + columns.size, i => if i == 0 {
    :left
  } else {
    :right
  }))
}

fn worst_rows(fleet: [Trace], cases: [WorstCase]) -> List<List<Text>> {
  if cases.is_empty() { return [] }
  var rows = [row("pages with likely writes", "", cases.map(worst => "{worst.likely}"))].list()
  for i, trace in fleet {
    cells = cases.map(worst => "{worst.per_worker[i]}")
    rows.push(row("worst case of each {trace.name}", "{trace.workers}", cells))
  }

  rows.push(row("worst total pages", "", cases.map(worst => "{worst.total}")))
  rows
}

fn row(label: Str, workers: Str, cells: [Text]) -> List<Text> {
  var all: List<Text> = [label, workers]
  all.extend(cells)
  all
}

fn memory(pages: i128, page_size: PageSize) -> Text {
  bytes = pages * page_size
  if Int.of(bytes) is some(n) { printf.format_size(n, :binary) } else { "{bytes} B" }
}

expect memory(3, 4096) == "12.0 KiB"
expect memory(i128(1) << 40, 1 << 30) == "1180591620717411303424 B"
