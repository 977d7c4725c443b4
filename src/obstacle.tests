const quotas = """
  attribute,category,min,max
  stage,early,,1
  stage,late,,1
  region,Cairo,,
  region,Sinai,1,
  """

fn without(withdrawn: [Size]) -> Pool {
  volunteers = "name,stage,region\nA,early,Cairo\nB,early,Cairo\nC,late,Sinai"
  var everyone = Pool.read(volunteers, pool.read_quotas(quotas))
  for at in withdrawn { everyone.volunteers[at].standing = :withdrawn }
  everyone
}

test "those who withdrew can't fill a seat" {
  expect find(without([0]), 2) is none
  expect find(without([0, 1]), 2) == "there are 2 seats and only 1 volunteer"
  expect find(without([2]), 2)
    == "within the maximums for stage, the volunteers can fill only 1 of the seats"
}

test "a shortage is found even where another cause comes first" {
  expect find_shortage(without([2])) == "region \"Sinai\" has 0 volunteers for a minimum of 1"
  expect find_shortage(without([0, 1])) is none
}
