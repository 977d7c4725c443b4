fn breaches_of(seated: [Size]) -> List<Text> {
  quotas = pool.read_quotas("attribute,category,min,max\nregion,Cairo,,1\nregion,Delta,1,")
  breaches(Pool.read("name,region\nA,Cairo\nB,Cairo\nC,Delta", quotas), 2, seated)
}

expect breaches_of([0, 2]).is_empty()
expect breaches_of([2]) == ["it has 1 member instead of 2"]
expect breaches_of([2, 2]) == ["C is listed twice"]

expect breaches_of([0, 1]) == [
  "region \"Cairo\" has 2 seats, above its maximum of 1",
  "region \"Delta\" has 0 seats, below its minimum of 1",
]

test "a missing member is named, and so is someone who withdrew" {
  var everyone = Pool.read("name\nA\nB\nC", [])
  everyone.volunteers[0].standing = :sitting
  everyone.volunteers[1].standing = :withdrawn
  expect breaches(everyone, 2, [2, 0]).is_empty()
  expect breaches(everyone, 2, [2, 1]) == ["it lacks A, who is sitting", "it has B, who withdrew"]
}
