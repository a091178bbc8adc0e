// Works out who writes each part. This only guides the planner: pages are counted from the traces.
import ./replay { Workload }

// A set of teams, with a bit for each. Teams with more workers tend to have higher bits.
pub type Writers = u64

// A team is the workers of one trace. If there are more traces than bits, half of the bits still go
// to the largest traces, and the other traces share the rest with their neighbors.
const team_count = 64

pub type Teams {
  pub readonly of_trace: List<Writers>,  // It's empty for a trace with no workers.
  workers_by_byte: List<[Int; 256]>,     // For each byte of a set, the workers that it stands for.
}

pub fn Teams.new(workload: Workload) -> Teams {
  fleet = workload.traces
  var ranked = List.filled_by(fleet.size, i => i).filter(i => fleet[i].workers > 0)
  ranked.sort_by_int(i => -Int(fleet[i].workers))

  var of_trace = List.filled(fleet.size, u64(0)), workers_by_byte = List.filled(8, [0; 256])
  for rank, i in ranked {
    bit = team_count - 1 - team_of(rank, ranked.size)
    of_trace[i] = u64(1) << bit
    for byte in 0..256 {
      if (byte >> (bit % 8)) & 1 == 1 { workers_by_byte[bit / 8][byte] += fleet[i].workers }
    }
  }

  Teams { of_trace, workers_by_byte }
}

fn team_of(rank: Size, trace_count: Size) -> Int {
  half = team_count / 2
  if trace_count <= team_count or rank < half { return rank }
  half + (rank - half) * half / (trace_count - half)
}

// How many workers are in the set, which is what a page that they all write costs.
pub fn Teams.workers(self, writers: Writers) -> Int {
  var total = 0, rest = writers, index = 7
  while rest != 0 {
    total += @workers_by_byte[index][rest >> 56]
    rest = rest <<% 8
    index -= 1
  }

  total
}

// Who changes each part, by a write or a pointer fix.
pub fn Teams.writers_of_parts(self, workload: Workload, part_count: Size) -> List<Writers> {
  var writers = List.filled(part_count, u64(0)), fixers = u64(0)
  for i, trace in workload.traces {
    team = @of_trace[i]
    if trace.fixes_pointers { fixers |= team }
    for write in trace.writes { writers[write.part] |= team }
  }

  for fix in workload.fixes { writers[fix.part] |= fixers }
  writers
}
