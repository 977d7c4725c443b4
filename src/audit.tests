fn breaches_of(seated: [Size]) -> List<Text> {
  quotas = pool.read_quotas("attribute,category,min,max\nregion,Cairo,,1\nregion,Delta,1,")
  breaches(Pool.read("name,region\nA,Cairo\nB,Cairo\nC,Delta", quotas), 2, seated)
}

expect breaches_of([0, 2]).is_empty()
expect breaches_of([2]) == ["it has 1 member instead of 2"]
expect breaches_of([2, 2]) == ["C is listed twice"]

expect breaches_of([0, 1]) == [
  "region \"Cairo\" has 2 seats, above its maximum of 1",
  "region \"Delta\" has 0 seats, below its minimum of 1",
]
