// What the planner's steps all need to know: an image's parts, and who writes each of them.
import ./catalog { Catalog, PartId }
import ./replay { Workload }
import ./writers { Teams, Writers }

pub type Survey {
  pub readonly contents: read Catalog,
  pub readonly workload: read Workload,
  pub readonly teams: Teams,
  pub readonly writers: List<Writers>,  // For each of the catalog's parts.
}

pub fn Survey.new(contents: Catalog, workload: Workload) -> Survey {
  claim identical(result.contents, contents)

  teams = Teams(workload)
  writers = teams.writers_of_parts(workload, contents.parts.size)
  Survey { contents, workload, teams, writers }
}

// Who writes the object, counting the fields that stay in it.
pub fn Survey.writers_of_body(self, object: PartId, separated: [Bool]) -> Writers {
  var body = u64(0)
  for id in object..@contents.fields_end(object) {
    if not separated[id] { body |= @writers[id] }
  }

  body
}
