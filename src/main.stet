// The command line and the files. The only other modules that use a port are source.stet, which
// opens an image, and access.stet, which reads permissions.
import cli
import file_trees
import io
import parallel
import system
import ./access { BadParent, ImagePermissions }
import ./arrange { Comparison, Outcome }
import ./catalog { Catalog, Layout }
import ./image { Image }
import ./map_file
import ./replay { Workload }
import ./report
import ./rules
import ./source { Replaced, Source, bytes_name, map_name }
import ./traces { Trace }
import ./words { Mistake }

// What's saved is the original, byte for byte, or an image that keeps the rules and is smaller.
claim before save_image(_, _, map_text, bytes) {
  last read_input returned input
    and (input.is_original(map_text, bytes) or input.is_improved_by(map_text, bytes))
}

// No external pointer leads into the original, whether it's saved or replaced.
claim before save_image(_, _, _, _) {
  last read_input returned input
    and rules.externals_lead_outside(input.contents, input.image.layout, input.image.bytes)
}

claim never uses files except [files.read, save_image]

// Arranges a preloaded image so that its workers can share most of its pages. IMAGE is a folder
// that holds image.bin and image.map.
type Command =
  // write an image that needs less memory
  | arrange(image: cli.File, traces: TraceFiles, ArrangeOptions)
  | replay(image: cli.File, traces: TraceFiles)  // count the pages that the workers need

type TraceFiles = List<cli.File> where it.size > 0

data ArrangeOptions {
  out: cli.File,           // the folder to create
  checks: List<cli.File>,  // traces that judge the proposal, but don't shape it
}

Command is cli.Cli
ArrangeOptions is cli.Cli { out as "-o --out FOLDER", checks as "--check FILE" }

// The ways that a run can fail. Each one holds the message for the user.
type Failure = bad_input(Text) | read_failed(Text) | write_failed(Text)

data Input {
  map_text: List<u8>,
  contents: Catalog,
  image: Image,
  workload: Workload,
  checks: Workload?,
}

spec fn Input.is_sound(self) -> Bool {
  @image.is_of(@contents)
    and @workload.is_for(@contents, @image)
    and if @checks is some(unseen) { unseen.is_for(@contents, @image) }
}

spec fn Input.is_original(self, map_text: [u8], bytes: [u8]) -> Bool {
  map_text == @map_text and bytes == @image.bytes
}

// The map lists the same objects, and with the bytes it keeps rules 1 to 6 in less total memory,
// for both fleets. It's a sound image too, so no field that a pointer leads into has left its
// object.
spec fn Input.is_improved_by(self, map_text: [u8], bytes: [u8]) -> Bool {
  opaque
  any layout: Layout {
    map_file.is_map(map_text, @contents, layout)
      and image.is_image(@contents, layout, bytes, @image.links)
      and rules.keeps_all(@contents, @image, layout, bytes)
      and rules.externals_lead_outside(@contents, layout, bytes)
      and @needs_less(@workload, layout)
      and if @checks is some(unseen) { @needs_less(unseen, layout) }
  }
}

spec fn Input.needs_less(self, workload: Workload, layout: Layout) -> Bool {
  any counts: Comparison {
    counts.is_exact(@contents, @image, workload, layout) and counts.has_fewer_pages()
  }
}

proof fn is_improvement(input: Input, map_text: [u8], moved: Image, outcome: Outcome) {
  require map_file.is_map(map_text, input.contents, moved.layout)
  require moved.is_of(input.contents) and moved.links == input.image.links
  require rules.keeps_all(input.contents, input.image, moved.layout, moved.bytes)
  require outcome.sampled.is_exact(input.contents, input.image, input.workload, moved.layout)
  require outcome.sampled.has_fewer_pages()
  require if input.checks is some(unseen) {
    outcome.checked is some(checked)
      and checked.is_exact(input.contents, input.image, unseen, moved.layout)
      and checked.has_fewer_pages()
  }

  claim input.is_improved_by(map_text, moved.bytes)

  rules.sound_image_keeps_externals_out(input.contents, moved)
}

fn map_path(folder: Path) -> Path { "{folder}/{map_name}" }

fn read_whole(path: Path) -> List<u8> {
  io.read(path) catch e { fail Failure.read_failed("{e}") }
}

fn read_opened(file: io.File) -> List<u8> {
  file.read_all() catch e { fail Failure.read_failed("{e}") }
}

fn open_image(folder: Path) -> Source {
  Source.open(folder) catch e {
    fail Failure.read_failed(match e {
      Replaced(_) => "{folder}: the image was replaced as it was being opened"
      io.Error(reason) => "{reason}"
    })
  }
}

fn read_input(
  folder: Path,
  opened: Source,
  trace_files: [cli.File],
  check_files: [cli.File],
) -> Input {
  claim if succeeds {
    result.is_sound()
      and rules.externals_lead_outside(result.contents, result.image.layout, result.image.bytes)
      and (result.checks is none) == check_files.is_empty()
  }

  // The original is what the two open files held, and what its map says.
  claim if succeeds {
    (any io.File.read_all(file, _) returned text {
      file.name == opened.map.name and text == result.map_text
    })
      and (any io.File.read_all(file, _) returned bytes {
        file.name == opened.bytes.name and bytes == result.image.bytes
      })
      and map_file.parse(result.map_text, result.image.bytes.size)
        == (result.contents, result.image.layout)
  }

  map_text = read_opened(opened.map)
  bytes = read_opened(opened.bytes)
  (contents, layout) = map_file.parse(map_text, bytes.size) catch e {
    fail mistake_in("{map_path(folder)}", e)
  }

  original = Image(contents, layout, bytes) catch e { fail mistake_in("{folder}", e) }

  workload = read_workload(trace_files, contents, original)
  checks = if check_files.is_empty() {
    none
  } else {
    read_workload(check_files, contents, original)
  }

  proof rules.sound_image_keeps_externals_out(contents, original)
  Input { map_text, contents, image: original, workload, checks }
}

fn read_workload(files: [cli.File], contents: Catalog, original: Image) -> Workload {
  proved require contents.is_sound()
  claim if succeeds { result.is_for(contents, original) }

  fleet = read_traces(files, contents)
  Workload(original.links, fleet, traces.writes_of(contents.likely, contents))
}

// Looking up names is the slowest part of a run, so the files are parsed on all cores.
fn read_traces(files: [cli.File], contents: Catalog) -> List<Trace> {
  proved require contents.is_sound()
  claim if succeeds {
    every trace in result { trace.keeps_lines(contents) }
  }

  texts = files.map(file => ("{file.path()}", read_whole(file.path())))
  by_file = parallel.map(texts, ((name, text)) => parse_traces(name, text, contents))
  var fleet = List<Trace>()
  for found in take by_file { fleet.append(found) }

  traces.check_names(fleet) catch e { fail Failure.bad_input(e.message) }
  fleet
}

fn parse_traces(name: Str, text: [u8], contents: Catalog) -> List<Trace> {
  claim if succeeds and contents.is_sound() {
    every trace in result { trace.keeps_lines(contents) }
  }

  traces.parse(text, contents) catch e { fail mistake_in(name, e) }
}

fn mistake_in(path: Str, mistake: Mistake) -> Failure { :bad_input("{path}: {mistake.message}") }

fn print(text: Str) {
  io.with_stdout(add => add(text)) catch e {
    fail Failure.write_failed("the report is incomplete: {e.text()}")
  }
}

fn run_replay(input: Input) {
  proved require input.is_sound()
  claim before report.usage_table(_, _, columns) {
    every column in columns {
      rules.is_exact(
        column.1, input.contents, input.image, input.workload.traces, input.image.layout,
      )
    }
  }

  usage = replay.measure(input.workload, input.image.layout, input.contents.page_size)
  print(report.usage_table(input.workload.traces, input.contents.page_size, [("image", usage)]))
}

fn run_arrange(folder: Path, trace_files: [cli.File], check_files: [cli.File], out: Path) {
  // An improvement is never thrown away.
  claim before save_image(_, _, _, bytes) {
    last arrange.arrange returned chosen
      and if chosen.verdict is :rearranged(better) { bytes == better.bytes }
  }

  // Rule 9. The map is that improvement's too, and without one the files are the original's.
  claim before save_image(_, _, map_text, bytes) {
    last arrange.arrange returned chosen
      and last read_input returned input
      and match chosen.verdict {
        :rearranged(better) => map_file.is_map(map_text, input.contents, better.layout)
        :kept(_) => input.is_original(map_text, bytes)
      }
  }

  // The report is of that same choice, which was made for the whole input.
  claim before arrange.arrange(contents, original, workload, checks) {
    last read_input returned input
      and identical(contents, input.contents)
      and identical(original, input.image)
      and identical(workload, input.workload)
      and identical(checks, input.checks)
  }

  claim before report.comparison(_, fleet, checks, shown) {
    (last arrange.arrange returned chosen and identical(shown, chosen))
      and (last read_input returned input
        and identical(fleet, input.workload.traces)
        and identical(checks, input.checks))
  }

  opened = open_image(folder)
  at_first = ImagePermissions.of(opened) catch e { fail Failure.read_failed("{e}") }
  input = read_input(folder, opened, trace_files, check_files)
  mode = access.choose_mode(opened, at_first, out) catch e {
    fail match e {
      BadParent(parent) => cannot_create(out, "{parent.reason}")
      io.Error(reason) => Failure.read_failed("{reason}")
    }
  }

  outcome = arrange.arrange(input.contents, input.image, input.workload, input.checks)
  if outcome.verdict is :rearranged(moved) {
    map_text = map_file.format(input.contents, moved.layout)

    // The new layout and the replays are what show that it's an improvement.
    proof is_improvement(input, map_text, moved, outcome)
    save_image(out, mode, map_text, moved.bytes)
    for warning in report.warnings(input.contents, input.image) {
      io.print_error("cleanpages: warning: {warning}")
    }
  } else {
    save_image(out, mode, input.map_text, input.image.bytes)
  }

  print(report.comparison(input.contents, input.workload.traces, input.checks, outcome))
}

fn cannot_create(out: Path, reason: Str) -> Failure {
  :write_failed("can't create {out}: {reason}")
}

// The folder appears with both files or not at all, and never replaces anything.
fn save_image(out: Path, mode: Int, map_text: [u8], bytes: [u8]) {
  options = system.TreeOptions { max_total_bytes: map_text.size + bytes.size, mode }
  file_trees.save_tree_with(out, options, (edit tree) => {
    tree.add_file(bytes_name, fill: add => add(bytes))
    tree.add_file(map_name, fill: add => add(map_text))
  }) catch e {
    fail cannot_create(out, "{e}")
  }
}

fn run(command: Command) {
  match command {
    :arrange(folder, trace_files, options) =>
      run_arrange(folder.path(), trace_files, options.checks, options.out.path())
    :replay(folder, trace_files) =>
      run_replay(read_input(folder.path(), open_image(folder.path()), trace_files, []))
  }
}

fn report_error(exit_code: u8, message: Str) -> u8 {
  io.report(exit_code, "cleanpages: {system.unquoted_line(message)}")
}

fn main() -> u8 {
  command = cli.read<Command>("cleanpages") catch e { return cli.report(e) }
  run(command) catch failure {
    return match failure {
      :bad_input(message) => report_error(1, message)
      :read_failed(message) => report_error(2, message)
      :write_failed(message) => report_error(3, message)
    }
  }

  0
}
