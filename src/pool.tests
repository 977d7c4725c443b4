const quotas = "attribute,category,min,max\nregion,Cairo,1,2\nstage,early,,\nRegion,Delta,٢,\n"

fn mistake_in(quota_rows: Str, volunteers: Str) -> Text {
  _ = Pool.read(volunteers, read_quotas(quotas + quota_rows)) catch Mistake(found) {
    return "{found.line}: {found.message}"
  }

  "no mistake"
}

test "quotas are gathered by attribute, and a blank sets no limit" {
  cairo = Category { name: "Cairo", min: 1, max: 2 }
  expect read_quotas(quotas) == [
    Attribute {
      name: "region",
      categories: [cairo, Category { name: "Delta", min: 2, max: none }],
    },
    Attribute { name: "stage", categories: [Category { name: "early", min: 0, max: none }] },
  ]
}

test "columns are found by name, and those without quotas are ignored" {
  pool = Pool.read("Stage,phone,Name,region\nEarly,010,منى,delta\n", read_quotas(quotas))
  expect pool.volunteers == [Volunteer { name: "منى", categories: [1, 0] }]
}

test "mistakes in the quotas" {
  expect mistake_in("region,cairo,0,1", "") == "5: region \"cairo\" already has a quota on line 2"
  expect mistake_in("region,Sinai,3,2", "") == "5: the minimum of 3 is above the maximum of 2"
  expect mistake_in("region,Sinai,-1,2", "") == "5: \"-1\" isn't a number of seats"
  expect mistake_in("region,Sinai,1,20%", "") == "5: \"20%\" isn't a number of seats"
  expect mistake_in("region,,1,2", "") == "5: the category is blank"
}

test "mistakes in the volunteers" {
  header = "name,region,stage\n"
  expect mistake_in("", header) == "1: there are no volunteers below the header"
  expect mistake_in("", "name,region\nAli,Cairo") == "1: there's no column called \"stage\""
  expect mistake_in("", header + "Ali,Ciaro,early")
    == "2: region \"Ciaro\" isn't in the quotas file"
  expect mistake_in("", header + "Ali,Cairo,") == "2: the stage is blank"
  expect mistake_in("", header + "\u{200b},Cairo,early") == "2: the name is blank"
  expect mistake_in("", header + "Ali Omar,Cairo,early\nali  omar\u{200b},Delta,early")
    .contains("is also on line 2")
}
