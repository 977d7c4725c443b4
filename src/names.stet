// Lists volunteers by name, one on each line.
import ./pool { Pool }

// The list that `verify --committee` reads.
pub fn plain_names(pool: Pool, seated: [Size]) -> Text {
  claim result.bytes == plain_lines(pool, seated)

  var names = ""
  for at in seated { names.add("{pool.volunteers[at].name}\n") }

  names
}

pub spec fn plain_lines(pool: Pool, seated: [Size]) -> [u8] {
  seated.flat_map(at => if at < pool.volunteers.size {
    pool.volunteers[at].name.bytes + "\n".bytes
  } else {
    []
  })
}

pub fn indented_names(pool: Pool, volunteers: [Size]) -> Text {
  claim result.bytes == indented_lines(pool, volunteers)

  var names = ""
  for at in volunteers { names.add("  {pool.volunteers[at].name}\n") }

  names
}

pub spec fn indented_lines(pool: Pool, affected: [Size]) -> [u8] {
  affected.flat_map(at => if at < pool.volunteers.size {
    "  {pool.volunteers[at].name}\n".bytes
  } else {
    []
  })
}
