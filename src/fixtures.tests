// Turns a map and traces into what the planner works on, for the unit tests.
import ./catalog { Catalog }
import ./image { Image }
import ./map_file
import ./replay { Workload }
import ./survey { Survey }
import ./traces

pub data Fixture { contents: Catalog, original: Image, workload: Workload }

// Every byte of the image is 1, so no external pointer is null. Other pointers need `with_bytes`.
pub fn Fixture.new(map: Str, size: Size, trace_text: Str) -> Fixture {
  Fixture.with_bytes(map, List.filled(size, u8(1)), trace_text)
}

pub fn Fixture.with_bytes(map: Str, take bytes: List<u8>, trace_text: Str) -> Fixture {
  (contents, layout) = map_file.parse(map, bytes.size)
  original = Image(contents, layout, bytes)
  likely = traces.writes_of(contents.likely, contents)
  workload = Workload(original.links, traces.parse(trace_text, contents), likely)
  Fixture { contents, original, workload }
}

pub fn Fixture.survey(self) -> Survey { Survey(@contents, @workload) }
