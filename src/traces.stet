// Reads write traces. README.md gives the format.
import ./catalog { Catalog, PartId }
import ./words { Mistake, Words }

// Bytes that a worker changes, which stay together in any arrangement.
pub data Write { part: PartId, offset: Size, size: Size } where size > 0

// What one kind of worker writes.
pub data Trace { name: Text, workers: u32, fixes_pointers: Bool, writes: List<Write> = [] }

// Returns the traces in one file.
pub fn parse(text: [u8], contents: Catalog) -> List<Trace> {
  var found = List<Trace>()
  words.for_each_line(text, (keyword, edit line) => {
    match keyword {
      "worker" => found.push(read_worker(edit line))
      "write" => {
        edit trace = found.last() else fail no_worker()
        read_write(edit line, contents, edit trace.writes)
      }
      else => fail Mistake { message: "expected worker or write, but found \"{keyword}\"" }
    }
  })

  if found.is_empty() { fail no_worker() }
  found
}

// A file that's named twice would double its workers, so no two traces may have the same name.
pub fn check_names(fleet: [Trace]) {
  var names = Set<Text>()
  for trace in fleet {
    if not names.add(trace.name) {
      fail Mistake { message: "there are two traces for {trace.name}" }
    }
  }
}

fn no_worker() -> Mistake {
  Mistake { message: "a trace begins with \"worker KIND COUNT\"" }
}

fn read_worker(edit line: Words) -> Trace {
  name = line.name()
  workers = u32.of(line.number("a count"))
    else fail Mistake { message: "the count has to be below 2^32" }
  Trace { name, workers, fixes_pointers: not line.accept("no-fixes") }
}

fn read_write(edit line: Words, contents: Catalog, edit writes: List<Write>) {
  name = line.name()
  object = contents.names.get(name) else fail Mistake { message: "there's no object called {name}" }
  offset = line.number("an offset")
  size = line.number("a size")
  if offset + size > contents.parts[object].size {
    fail Mistake {
      message: "the write ends past the {contents.parts[object].size} bytes of {name}",
    }
  }

  cut_at_fields(contents, object, offset, offset + size, edit writes)
}

// Adds a write for each movable field between `start` and `end`, and each stretch around them.
fn cut_at_fields(
  contents: Catalog,
  object: PartId,
  start: Size,
  end: Size,
  edit writes: List<Write>,
) {
  fields = contents.fields(object)
  var at = start
  for index in fields.partition_point(field => field.end() <= start)..fields.size {
    field = fields[index]
    if at >= end or field.offset >= end { break }
    if at < field.offset {
      writes.push(Write { part: object, offset: at, size: field.offset - at })
      at = field.offset
    }

    stop = min(field.end(), end)
    writes.push(Write { part: object + 1 + index, offset: at - field.offset, size: stop - at })
    at = stop
  }

  if at < end {
    writes.push(Write { part: object, offset: at, size: end - at })
  }
}
