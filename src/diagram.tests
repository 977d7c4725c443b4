// Lists the seats that each path through the layers gives to each group, as in "201".
fn paths(layers: [Layer], seats: Int, node: Size) -> List<Text> {
  if layers.size == 1 { return [""] }
  var found = List<Text>()
  for taken, edge in layers[0].nodes(seats)[node].edges {
    next = edge else continue
    rest = paths(layers[1..], seats - taken, next)
    expect not rest.is_empty()
    found.append(rest.map(path => "{taken}{path}"))
  }

  found
}

// Three groups of two. The first and the last are in category 0.
const groups: List<Group> = [0, 1, 0].map(category => Group { size: 2, categories: [category] })

fn with_quota(min: Size, max: Size, seats: Size) -> Diagram {
  Diagram.new(groups, [Quota { attribute: 0, category: 0, min, max }], seats)
}

test "the paths are the ways to share the seats that meet the quota" {
  diagram = with_quota(1, 2, 3)
  root = diagram.root else panic("the quota can be met")
  expect paths(diagram.layers, 3, root) == ["012", "021", "111", "120", "210"]
}

test "paths that leave the same work share a node" {
  expect with_quota(2, 3, 3).layers[2].by_seats.map(nodes => nodes.size) == [1, 1, 1]
}

test "there's no root if the quota can't be met" {
  expect with_quota(0, 0, 3).root is none
  expect with_quota(5, 5, 5).root is none
  expect with_quota(0, 9, 1 << 40).root is none
}

test "a guide rules out the numbers of seats that its own diagram can't finish from" {
  exact = Diagram.new(groups, [Quota { attribute: 0, category: 0, min: 4, max: 4 }], 5)
  guided = Diagram.new(groups, [], 5, guide: exact.layers[1..])
  expect paths(guided.layers, 5, guided.root else panic("both can be met")) == ["212"]
}
