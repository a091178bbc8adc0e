// Reads write traces. README.md gives the format.
import ./catalog { Catalog, PartId }
import ./words { Mistake, Words }

// Bytes that a worker changes, which stay together in any arrangement.
pub data Write { part: PartId, offset: Size, size: Size } where size > 0

// The bytes of an object that a `write` line names.
pub data Line { object: PartId, offset: Size, size: Size }

// What one kind of worker writes.
pub data Trace {
  name: Text,
  workers: u32,
  fixes_pointers: Bool,
  writes: List<Write> = [],
  lines: ProofOnly<List<Line>> = proof_only([]),  // What `writes` was cut from.
}

// The writes have every byte that the lines name, each in the part that holds it, and no other.
pub spec fn Trace.keeps_lines(self, contents: Catalog) -> Bool {
  every part: Int, byte: Int {
    has_byte(@writes, part, byte) == any line in @lines { line.names(contents, part, byte) }
  }
}

pub spec fn has_byte(writes: [Write], part: Int, byte: Int) -> Bool {
  any write in writes {
    write.part == part and write.offset <= byte < write.offset + write.size
  }
}

// Whether the line names a byte that's held at this offset in this part.
pub spec fn Line.names(self, contents: Catalog, part: Int, byte: Int) -> Bool {
  offset = contents.part(part).offset + byte
  @offset <= offset < @offset + @size and contents.home(@object, offset) == part
}

// Returns the traces in one file.
pub fn parse(text: [u8], contents: Catalog) -> List<Trace> {
  claim if succeeds and contents.is_sound() {
    every trace in result { trace.keeps_lines(contents) }
  }

  var found = List<Trace>()
  for index, bytes in text.split('\n') {
    words.read_line(index, bytes, (keyword, edit line) => match keyword {
      "worker" => found.push(read_worker(edit line))
      "write" => {
        edit trace = found.last() else fail no_worker()
        trace.add(read_write(edit line, contents), contents)
      }
      else => fail Mistake { message: "expected worker or write, but found \"{keyword}\"" }
    })
  }

  if found.is_empty() { fail no_worker() }
  found
}

// A file that's named twice would double its workers, so no two traces may have the same name.
pub fn check_names(fleet: [Trace]) {
  var names = Set<Text>()
  for trace in fleet {
    if not names.add(trace.name) {
      fail Mistake { message: "there are two traces for {trace.name}" }
    }
  }
}

fn no_worker() -> Mistake {
  Mistake { message: "a trace begins with \"worker KIND COUNT\"" }
}

fn read_worker(edit line: Words) -> Trace {
  spec said = (old line).remaining()
  claim if succeeds {
    said.size >= 2
      and result.name == said[0]
      and words.number_in(said[1]) == Int(result.workers)
      and result.fixes_pointers == (said.size == 2 or said[2] != "no-fixes")
      and result.writes.is_empty()
      and result.lines.is_empty()
  }

  name = line.name()
  workers = u32.of(line.number("a count"))
    else fail Mistake { message: "the count has to be below 2^32" }
  Trace { name, workers, fixes_pointers: not line.accept("no-fixes") }
}

fn read_write(edit line: Words, contents: Catalog) -> Line {
  spec said = (old line).remaining()
  claim if succeeds {
    said.size >= 3
      and (any name, id in contents.names { name == said[0] and id == result.object })
      and words.number_in(said[1]) == result.offset
      and words.number_in(said[2]) == result.size
  }

  claim if succeeds and contents.is_sound() { contents.has_object(result.object) }

  name = line.name()
  object = contents.names.get(name) else fail Mistake { message: "there's no object called {name}" }
  offset = line.number("an offset")
  size = line.number("a size")
  if offset + size > contents.parts[object].size {
    fail Mistake {
      message: "the write ends past the {contents.parts[object].size} bytes of {name}",
    }
  }

  Line { object, offset, size }
}

fn Trace.add(edit self, line: Line, contents: Catalog) {
  claim @lines == old @lines + [line]
  claim if contents.is_sound()
      and contents.has_object(line.object)
      and (old self).keeps_lines(contents) {
    @keeps_lines(contents)
  }

  cut_at_fields(contents, line, edit @writes)
  @lines = proof_only(@lines + [line])
}

// Adds a write for each movable field that the line reaches, and each stretch around them.
fn cut_at_fields(contents: Catalog, line: Line, edit writes: List<Write>) {
  claim if contents.is_sound() and contents.has_object(line.object) {
    every part: Int, byte: Int {
      has_byte(writes, part, byte)
        == (has_byte(old writes, part, byte) or line.names(contents, part, byte))
    }
  }

  (object, start, end) = (line.object, line.offset, line.offset + line.size)
  fields = contents.fields(object)
  var at = start
  for index in fields.partition_point(field => field.end() <= start)..fields.size {
    invariant start <= at <= end
    invariant if contents.is_sound() and contents.has_object(object) {
      (every i in 0..index { fields[i].offset + fields[i].size <= at or at == end })
        and (every i in index..fields.size { at < fields[i].offset + fields[i].size })
        and every part: Int, byte: Int {
          has_byte(writes, part, byte)
            == (has_byte(old writes, part, byte)
              or (line.names(contents, part, byte) and contents.part(part).offset + byte < at))
        }
    }

    field = fields[index]
    if at >= end or field.offset >= end { break }
    if at < field.offset {
      writes.push(Write { part: object, offset: at, size: field.offset - at })
      at = field.offset
    }

    stop = min(field.end(), end)
    writes.push(Write { part: object + 1 + index, offset: at - field.offset, size: stop - at })
    at = stop
  }

  if at < end {
    writes.push(Write { part: object, offset: at, size: end - at })
  }
}
