// Reads write traces. README.md gives the format.
import ./catalog { Catalog, Line, PartId }
import ./words { Mistake, Words }

// Bytes that a worker changes, which stay together in any arrangement.
pub data Write { part: PartId, offset: Size, size: Size } where size > 0

// What one kind of worker writes.
pub data Trace {
  name: Text,
  workers: u32,
  fixes_pointers: Bool,
  writes: List<Write> = [],
  lines: ProofOnly<List<Line>> = proof_only([]),  // What `writes` was cut from.
}

// A `worker` line, and the `write` lines below it.
data Worker { name: Text, count: u32, fixes_pointers: Bool, lines: List<Line> = [] }

pub spec fn Trace.keeps_lines(self, contents: Catalog) -> Bool {
  are_cut_from(@writes, @lines, contents)
}

// The writes have every byte that the lines name, each in the part that holds it, and no other.
pub spec fn are_cut_from(writes: [Write], lines: [Line], contents: Catalog) -> Bool {
  every part: Int, byte: Int {
    has_byte(writes, part, byte) == any line in lines { line.names(contents, part, byte) }
  }
}

pub spec fn has_byte(writes: [Write], part: Int, byte: Int) -> Bool {
  any write in writes {
    write.part == part and write.offset <= byte < write.offset + write.size
  }
}

// Returns the traces in one file.
pub fn parse(text: [u8], contents: Catalog) -> List<Trace> {
  claim if succeeds and contents.is_sound() {
    every trace in result { trace.keeps_lines(contents) }
  }

  var found = List<Worker>()
  for index, bytes in text.split('\n') {
    invariant if contents.is_sound() {
      every worker in found { are_in_objects(worker.lines, contents) }
    }

    words.read_line(index, bytes, (keyword, edit line) => match keyword {
      "worker" => found.push(read_worker(edit line))
      "write" => {
        edit worker = found.last() else fail no_worker()
        worker.lines.push(read_write(edit line, contents))
      }
      else => fail Mistake { message: "expected worker or write, but found \"{keyword}\"" }
    })
  }

  if found.is_empty() { fail no_worker() }
  found.map(worker => trace_of(worker, contents))
}

// A file that's named twice would double its workers, so no two traces may have the same name.
pub fn check_names(fleet: [Trace]) {
  var names = Set<Text>()
  for trace in fleet {
    if not names.add(trace.name) {
      fail Mistake { message: "there are two traces for {trace.name}" }
    }
  }
}

fn no_worker() -> Mistake {
  Mistake { message: "a trace begins with \"worker KIND COUNT\"" }
}

fn read_worker(edit line: Words) -> Worker {
  spec said = (old line).remaining()
  claim if succeeds {
    said.size >= 2
      and result.name == said[0]
      and words.number_in(said[1]) == Int(result.count)
      and result.fixes_pointers == (said.size == 2 or said[2] != "no-fixes")
      and result.lines.is_empty()
  }

  name = line.name()
  count = u32.of(line.number("a count"))
    else fail Mistake { message: "the count has to be below 2^32" }
  Worker { name, count, fixes_pointers: not line.accept("no-fixes") }
}

fn read_write(edit line: Words, contents: Catalog) -> Line {
  spec said = (old line).remaining()
  claim if succeeds {
    said.size >= 3
      and (any name, id in contents.names { name == said[0] and id == result.object })
      and words.number_in(said[1]) == result.offset
      and words.number_in(said[2]) == result.size
  }

  claim if succeeds and contents.is_sound() { contents.has_object(result.object) }

  name = line.name()
  object = contents.names.get(name) else fail Mistake { message: "there's no object called {name}" }
  offset = line.number("an offset")
  size = line.number("a size")
  if offset + size > contents.parts[object].size {
    fail Mistake {
      message: "the write ends past the {contents.parts[object].size} bytes of {name}",
    }
  }

  Line { object, offset, size }
}

fn trace_of(worker: Worker, contents: Catalog) -> Trace {
  claim result.name == worker.name
    and result.workers == worker.count
    and result.fixes_pointers == worker.fixes_pointers
    and result.lines == worker.lines
  claim if contents.is_sound() and are_in_objects(worker.lines, contents) {
    result.keeps_lines(contents)
  }

  // One line may cover many fields, so cutting each of its repeats could fill the memory.
  stretches = joined(worker.lines)
  writes = writes_of(stretches, contents)
  proof name_the_same(stretches, worker.lines, contents)
  proof name_the_same(worker.lines, stretches, contents)
  Trace {
    name: worker.name,
    workers: worker.count,
    fixes_pointers: worker.fixes_pointers,
    writes,
    lines: proof_only(worker.lines),
  }
}

pub fn writes_of(lines: [Line], contents: Catalog) -> List<Write> {
  claim if contents.is_sound() and are_in_objects(lines, contents) {
    are_cut_from(result, lines, contents)
  }

  var writes = List<Write>()
  for line in lines { cut_at_fields(contents, line, edit writes) }

  writes
}

// Returns lines that name the same bytes, each of them once.
fn joined(lines: [Line]) -> List<Line> {
  claim every object: Int, offset: Int {
    covers(result, object, offset) == covers(lines, object, offset)
  }

  claim every stretch in result {
    any line in lines { line.object == stretch.object }
  }

  var sorted = copy lines
  sorted.sort_by_int(line => line.offset)
  sorted.sort_by_int(line => line.object)
  var stretches = List<Line>()
  for at, line in sorted {
    invariant every object: Int, offset: Int {
      covers(stretches, object, offset) == covers(sorted[..at], object, offset)
    }

    if edit stretches.last() is some(last)
        and last.object == line.object
        and last.offset <= line.offset <= last.offset + last.size {
      last.size = max(last.size, line.offset + line.size - last.offset)
    } else {
      stretches.push(line)
    }
  }

  stretches
}

spec fn covers(lines: [Line], object: Int, offset: Int) -> Bool {
  any line in lines {
    line.object == object and line.offset <= offset < line.offset + line.size
  }
}

proof fn name_the_same(these: [Line], those: [Line], contents: Catalog) {
  require every object: Int, offset: Int {
    covers(these, object, offset) == covers(those, object, offset)
  }

  claim every part: Int, byte: Int {
    every line in these {
      if line.names(contents, part, byte) {
        any other in those { other.names(contents, part, byte) }
      }
    }
  } by {
    prove if line.names(contents, part, byte) {
      covers(these, line.object, contents.part(part).offset + byte)
        and covers(those, line.object, contents.part(part).offset + byte)
    }
  }
}

pub spec fn are_in_objects(lines: [Line], contents: Catalog) -> Bool {
  every line in lines { contents.has_object(line.object) }
}

// Adds a write for each movable field that the line reaches, and each stretch around them.
fn cut_at_fields(contents: Catalog, line: Line, edit writes: List<Write>) {
  claim if contents.is_sound() and contents.has_object(line.object) {
    every part: Int, byte: Int {
      has_byte(writes, part, byte)
        == (has_byte(old writes, part, byte) or line.names(contents, part, byte))
    }
  }

  (object, start, end) = (line.object, line.offset, line.offset + line.size)
  fields = contents.fields(object)
  var at = start
  for index in fields.partition_point(field => field.end() <= start)..fields.size {
    invariant start <= at <= end
    invariant if contents.is_sound() and contents.has_object(object) {
      (every i in 0..index { fields[i].offset + fields[i].size <= at or at == end })
        and (every i in index..fields.size { at < fields[i].offset + fields[i].size })
        and every part: Int, byte: Int {
          has_byte(writes, part, byte)
            == (has_byte(old writes, part, byte)
              or (line.names(contents, part, byte) and contents.part(part).offset + byte < at))
        }
    }

    field = fields[index]
    if at >= end or field.offset >= end { break }
    if at < field.offset {
      writes.push(Write { part: object, offset: at, size: field.offset - at })
      at = field.offset
    }

    stop = min(field.end(), end)
    writes.push(Write { part: object + 1 + index, offset: at - field.offset, size: stop - at })
    at = stop
  }

  if at < end {
    writes.push(Write { part: object, offset: at, size: end - at })
  }
}
