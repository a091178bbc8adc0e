// The command line and the files. No other module uses a port.
import cli
import io
import system
import ./catalog { Catalog }
import ./image { Image }
import ./map_file
import ./replay { Workload }
import ./report
import ./traces { Trace }
import ./words { Mistake }

const bytes_name = "image.bin"
const map_name = "image.map"

// Arranges a preloaded image so that its workers can share most of its pages. IMAGE is a folder
// that holds image.bin and image.map.
type Command =
  | replay(image: cli.File, traces: TraceFiles)  // count the pages that the workers need

type TraceFiles = List<cli.File> where it.size > 0

Command is cli.Cli

// The ways that a run can fail. Each one holds the message for the user.
type Failure = bad_input(Text) | read_failed(Text) | write_failed(Text)

data Input { contents: Catalog, image: Image, workload: Workload }

fn read_file(path: Path) -> List<u8> {
  io.read(path) catch e { fail Failure.read_failed("{e}") }
}

fn read_input(folder: Path, trace_files: [cli.File]) -> Input {
  map_path: Path = "{folder}/{map_name}"
  map_text = read_file(map_path)
  bytes = read_file("{folder}/{bytes_name}")
  (contents, layout) = map_file.parse(map_text, bytes.size) catch e { fail mistake_in(map_path, e) }
  original = Image(contents, layout, bytes) catch e { fail mistake_in(folder, e) }

  var fleet = List<Trace>()
  for file in trace_files {
    text = read_file(file.path())
    traces.parse(text, contents, edit fleet) catch e { fail mistake_in(file.path(), e) }
  }

  workload = Workload(original.links, fleet)
  Input { contents, image: original, workload }
}

fn mistake_in(path: Path, mistake: Mistake) -> Failure { :bad_input("{path}: {mistake.message}") }

fn print(text: Str) {
  io.with_stdout(add => add(text)) catch e {
    fail Failure.write_failed("the report is incomplete: {e.text()}")
  }
}

fn run_replay(input: Input) {
  usage = replay.measure(input.workload, input.image.layout, input.contents.page_size)
  print(report.usage_table(input.workload.traces, input.contents.page_size, [("image", usage)]))
}

fn run(command: Command) {
  match command {
    :replay(folder, trace_files) => run_replay(read_input(folder.path(), trace_files))
  }
}

fn report_error(exit_code: u8, message: Str) -> u8 {
  io.report(exit_code, "cleanpages: {system.unquoted_line(message)}")
}

fn main() -> u8 {
  command = cli.read<Command>("cleanpages") catch e { return cli.report(e) }
  run(command) catch failure {
    return match failure {
      :bad_input(message) => report_error(1, message)
      :read_failed(message) => report_error(2, message)
      :write_failed(message) => report_error(3, message)
    }
  }

  0
}
