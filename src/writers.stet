// Works out who writes each part. This only guides the planner: pages are counted from the traces.
import ./replay { Workload }

// A set of teams, with a bit for each. Teams with more workers tend to have higher bits.
pub type Writers = u64

// A team is the workers of one trace. If there are more traces than bits, half of the bits still go
// to the largest traces, and the other traces share the rest with their neighbors.
const bit_count = 64

pub type Teams {
  pub readonly of_trace: List<Writers>,  // It's empty for a trace with no workers.
  workers_by_byte: List<[Int; 256]>,     // For each byte of a set, the workers that it stands for.

  // Stands for whoever writes the likely bytes, and is empty if there are none. It has the highest
  // bit, since in the worst case that's every worker.
  pub readonly likely: Writers,
  all_workers: Int,
}

pub fn Teams.new(workload: Workload) -> Teams {
  fleet = workload.traces
  var ranked = List.filled_by(fleet.size, i => i).filter(i => fleet[i].workers > 0)
  ranked.sort_by_int(i => -Int(fleet[i].workers))

  has_likely = not workload.likely.is_empty() and not ranked.is_empty()
  team_count = bit_count - Int(has_likely)
  var of_trace = List.filled(fleet.size, u64(0)), workers_by_byte = List.filled(8, [0; 256])
  for rank, i in ranked {
    bit = team_count - 1 - team_of(rank, ranked.size, team_count)
    of_trace[i] = u64(1) << bit
    for byte in 0..256 {
      if (byte >> (bit % 8)) & 1 == 1 { workers_by_byte[bit / 8][byte] += fleet[i].workers }
    }
  }

  Teams {
    of_trace,
    workers_by_byte,
    likely: u64(has_likely) << (bit_count - 1),
    all_workers: fleet.sum(trace => Int(trace.workers)),
  }
}

fn team_of(rank: Size, trace_count: Size, team_count: Int) -> Int {
  half = bit_count / 2
  if trace_count <= team_count or rank < half { return rank }
  half + (rank - half) * (team_count - half) / (trace_count - half)
}

// How many workers the set's traces have.
pub fn Teams.workers(self, writers: Writers) -> Int {
  var total = 0, rest = writers, index = 7
  while rest != 0 {
    total += @workers_by_byte[index][rest >> 56]
    rest = rest <<% 8
    index -= 1
  }

  total
}

// How many private copies there are of a page that they write. If some bytes are likely, the
// planner aims at the sum of the samples and the worst case, so this counts the copies in both.
pub fn Teams.copies(self, writers: Writers) -> Int {
  sampled = @workers(writers)
  if @likely == 0 { return sampled }
  sampled + if writers & @likely == 0 { sampled } else { @all_workers }
}

// How many times the one shared copy of a page counts in that aim.
pub fn Teams.shared_copies(self) -> Int {
  if @likely == 0 { 1 } else { 2 }
}

// How many more copies there are if they write a page that the `others` do.
pub fn Teams.added_copies(self, writers: Writers, others: Writers) -> Int {
  @copies(writers | others) - @copies(others)
}

// The copies that each set adds to a page of the other's, together. It's quicker than two calls of
// `added_copies`.
pub fn Teams.distance(self, a: Writers, b: Writers) -> Int {
  sampled = @workers(a ^ b)
  if @likely == 0 or a & b & @likely != 0 { return sampled }
  if (a | b) & @likely == 0 { return 2 * sampled }
  sampled + @all_workers - @workers(if a & @likely == 0 { a } else { b })
}

// Who changes each part, by a write, a pointer fix or a likely write.
pub fn Teams.writers_of_parts(self, workload: Workload, part_count: Size) -> List<Writers> {
  var writers = List.filled(part_count, u64(0)), fixers = u64(0)
  for i, trace in workload.traces {
    team = @of_trace[i]
    if trace.fixes_pointers { fixers |= team }
    for write in trace.writes { writers[write.part] |= team }
  }

  for fix in workload.fixes { writers[fix.part] |= fixers }
  for write in workload.likely { writers[write.part] |= @likely }
  writers
}
