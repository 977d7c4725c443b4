// A decision diagram of the ways to share the seats among the groups, under some quotas.
//
// There's a layer for each group, and one more for the end. A node stands for what's left to do
// when its group's turn comes, and has an edge for each number of seats that the group may take.
// Dead ends are removed, and nodes with the same edges are merged.
//
// A diagram may have a guide, which has another diagram's layer after each group. It then never
// leaves a number of seats that the other has no node for.
import ./remainder { Remainder, Supply }
import ./rules { Committee, Group, Quota, fills, meets }
import ./subsets { size_of }

// `edges[taken]` is a node of the next layer, among those with `taken` fewer seats left.
pub data Node { edges: List<Size?> }

// The nodes are sorted by the number of seats that they have left, and numbered within each.
pub data Layer { by_seats: List<List<Node>> }

// There's no root if no committee meets the quotas.
pub data Diagram { layers: List<Layer>, root: Size? }

pub fn Node.next(self, taken: Int) -> Size? {
  claim result == @edge(taken)

  try @edges.get(taken)
}

pub fn Layer.nodes(self, seats: Int) -> [Node] {
  if 0 <= seats < @by_seats.size { @by_seats[seats] } else { [] }
}

pub spec fn Layer.has_nodes(self, seats: Int) -> Bool {
  0 <= seats < @by_seats.size and @by_seats[seats].size > 0
}

pub spec fn Node.edge(self, taken: Int) -> Size? {
  if 0 <= taken < @edges.size { @edges[taken] } else { none }
}

pub spec fn Layer.edge(self, seats: Int, node: Size?, taken: Int) -> Size? {
  at = try node
  if 0 <= seats < @by_seats.size and at < @by_seats[seats].size {
    @by_seats[seats][at].edge(taken)
  } else {
    none
  }
}

// The committee's seats for each group trace a path from this node to the end.
pub spec fn accepts(layers: [Layer], seats: Int, node: Size?, committee: [List<Bool>]) -> Bool {
  claim if result { node is not none }

  if node is none or layers.size == 0 { return false }
  if committee.size == 0 { return true }
  taken = size_of(committee[0])
  accepts(layers[1..], seats - taken, layers[0].edge(seats, node, taken), committee[1..])
}

fn is_open(guide: [Layer], seats: Int) -> Bool {
  guide.is_empty() or not guide[0].nodes(seats).is_empty()
}

pub spec fn keeps_to(guide: [Layer], seats: Int, committee: [List<Bool>]) -> Bool {
  if guide.size == 0 or committee.size == 0 { return true }
  left = seats - size_of(committee[0])
  guide[0].has_nodes(left) and keeps_to(guide[1..], left, committee[1..])
}

// Of the committees that keep to the guide, the node accepts just those that meet the quotas.
pub spec fn decides(
  layers: [Layer],
  node: Size?,
  groups: [Group],
  seats: Int,
  quotas: [Quota],
  guide: [Layer],
) -> Bool {
  every committee: Committee {
    if fills(groups, seats, committee) and keeps_to(guide, seats, committee) {
      accepts(layers, seats, node, committee) == meets(quotas, groups, committee)
    }
  }
}

pub fn Diagram.new(groups: [Group], quotas: [Quota], seats: Size, guide: [Layer] = []) -> Diagram {
  claim result.layers.size == groups.size + 1 and result.layers[groups.size].has_nodes(0)
  claim decides(result.layers, result.root, groups, seats, quotas, guide)

  start = Remainder { seats, quotas: quotas.filter(quota => quota.min > 0) }
  waiting = quotas.filter(quota => quota.min == 0)
  Built { layers, node_of } = build(groups, guide, Supply.of(groups), waiting, [start])
  Diagram { layers, root: node_of[0] }
}

// The layers for some groups, and the node in the first of them for each remainder, if it has one.
data Built { layers: List<Layer>, node_of: List<Size?> }

// A node before merging, whose edges are positions in the next layer's list of remainders.
data Draft { seats: Size, node: Node }

// A quota that has no minimum is `waiting` until its first group's turn, since till then it's the
// same in every remainder. With hundreds of hospitals, that saves most of the work.
fn build(
  groups: [Group],
  guide: [Layer],
  take supply: Supply,
  take waiting: List<Quota>,
  take remainders: List<Remainder>,
) -> Built {
  proved require supply.counts(groups) and every quota in waiting { quota.min == 0 }
  claim result.layers.size == groups.size + 1 and result.node_of.size == (old remainders).size
  claim result.layers[groups.size].has_nodes(0)
  claim every at, remainder in old remainders {
    decides(
      result.layers,
      result.node_of[at],
      groups,
      remainder.seats,
      remainder.quotas + old waiting,
      guide,
    )
  }

  if groups.is_empty() {
    node_of = remainders.map(remainder => if is_finished(remainder) { some(Size(0)) } else { none })
    return Built { layers: [Layer { by_seats: [[Node { edges: [] }]] }], node_of }
  }

  starting = waiting.filter(quota => quota.covers(groups[0]))
  waiting.retain(quota => not quota.covers(groups[0]))
  for edit remainder in remainders { remainder.quotas.extend(starting) }
  spec still_waiting = waiting
  spec joined = remainders

  supply.remove_first(groups)
  (drafts, next) = explore(groups, guide, supply, take remainders)
  spec next_remainders = next
  Built { layers: later_layers, node_of: later_node_of } =
    build(groups[1..], guide[min(1, guide.size)..], take supply, take waiting, take next)
  (layer, node_of) = merge(drafts, later_node_of)
  var layers = later_layers
  layers.insert(0, layer)
  prove every at, remainder in old remainders {
    decides(layers, node_of[at], groups, remainder.seats, remainder.quotas + old waiting, guide)
  } by {
    prove every committee: Committee {
      meets(remainder.quotas + old waiting, groups, committee)
        == meets(joined[at].quotas + still_waiting, groups, committee)
    }

    one_more_layer(
      layers,
      node_of[at],
      later_node_of,
      groups,
      guide,
      still_waiting,
      joined[at],
      drafts[at],
      next_remainders,
    )
  }

  Built { layers, node_of }
}

fn is_finished(remainder: Remainder) -> Bool {
  remainder.seats == 0 and remainder.quotas.all(quota => quota.min == 0)
}

// Returns a draft for each remainder, and the remainders that they lead to.
fn explore(
  groups: [Group],
  guide: [Layer],
  supply: Supply,
  take remainders: List<Remainder>,
) -> (List<Draft>, List<Remainder>) {
  proved require groups.size > 0 and supply.counts(groups[1..])
  claim result.0.size == (old remainders).size
  claim every at, remainder in old remainders {
    result.0[at].follows(remainder, groups, guide, result.1)
  }

  var drafts = List<Draft>(), next = Set<Remainder>()
  for at, remainder in remainders {
    invariant drafts.size == at

    drafts.push(Draft.new(remainder, groups, guide, supply, edit next))
  }

  (drafts, next.into_list())
}

// Tries each number of seats for the first group, and adds what each leaves to `next`.
fn Draft.new(
  remainder: Remainder,
  groups: [Group],
  guide: [Layer],
  supply: Supply,
  edit next: Set<Remainder>,
) -> Draft {
  proved require groups.size > 0 and supply.counts(groups[1..])
  claim (old next).keys().is_prefix_of(next.keys())
  claim result.follows(remainder, groups, guide, next.keys())

  var edges = List<Size?>()
  for taken in 0..min(groups[0].size, remainder.seats) + 1 {
    invariant edges.size <= taken and (old next).keys().is_prefix_of(next.keys())
    invariant every fewer in 0..taken {
      is_step(remainder, groups, guide, fewer, Node { edges }.edge(fewer), next.keys())
    }

    if not is_open(guide, remainder.seats - taken) { continue }
    if remainder.after(groups, taken, supply) is some(rest) {
      edges.grow_to(taken, none)
      edges.push(position_in(edit next, rest))
    }
  }

  Draft { seats: remainder.seats, node: Node { edges } }
}

// Each of the draft's edges leads to what's left after the first group takes that many seats.
spec fn Draft.follows(
  self,
  remainder: Remainder,
  groups: [Group],
  guide: [Layer],
  next: [Remainder],
) -> Bool {
  groups.size > 0
    and @seats == remainder.seats
    and every taken in 0..min(groups[0].size, @seats) + 1 {
      is_step(remainder, groups, guide, taken, @node.edge(taken), next)
    }
}

spec fn is_step(
  remainder: Remainder,
  groups: [Group],
  guide: [Layer],
  taken: Int,
  edge: Size?,
  next: [Remainder],
) -> Bool {
  if guide.size > 0 and not guide[0].has_nodes(remainder.seats - taken) { return true }
  position = edge else return remainder.leaves(groups, taken, none)
  position < next.size and remainder.leaves(groups, taken, next[position])
}

// Returns a layer, and each draft's node in it.
fn merge(drafts: [Draft], later_node_of: [Size?]) -> (Layer, List<Size?>) {
  claim result.1.size == drafts.size
  claim every at, draft in drafts { draft.became(result.0, result.1[at], later_node_of) }

  var by_seats = List<Set<Node>>(), node_of = List<Size?>()
  for at, draft in drafts {
    invariant node_of.size == at
    invariant every done in 0..at {
      if node_of[done] is some(position) {
        drafts[done].seats < by_seats.size
          and position < by_seats[drafts[done].seats].size
          and redirects(
            by_seats[drafts[done].seats].keys()[position],
            drafts[done].node,
            later_node_of,
          )
      } else {
        redirects(Node { edges: [] }, drafts[done].node, later_node_of)
      }
    }

    node = redirected(draft.node, later_node_of)
    if node.edges.is_empty() {
      node_of.push(none)
    } else {
      by_seats.grow_to(draft.seats + 1, Set())
      node_of.push(position_in(edit by_seats[draft.seats], node))
    }
  }

  (Layer { by_seats: by_seats.map(nodes => nodes.keys()) }, node_of)
}

spec fn Draft.became(self, layer: Layer, node: Size?, later_node_of: [Size?]) -> Bool {
  every taken: Size {
    layer.edge(@seats, node, taken) == target(@node.edge(taken), later_node_of)
  }
}

spec fn redirects(node: Node, draft: Node, node_of: [Size?]) -> Bool {
  every taken: Size { node.edge(taken) == target(draft.edge(taken), node_of) }
}

spec fn target(edge: Size?, node_of: [Size?]) -> Size? {
  if edge is some(position) and position < node_of.size { node_of[position] } else { none }
}

// Points the edges at the merged nodes. The last edge that's kept always leads somewhere.
fn redirected(node: Node, node_of: [Size?]) -> Node {
  claim redirects(result, node, node_of)

  var edges = List<Size?>()
  for taken, edge in node.edges {
    invariant edges.size <= taken

    if edge is some(position) and node_of[position] is some(merged) {
      edges.grow_to(taken, none)
      edges.push(merged)
    }
  }

  Node { edges }
}

// Adds the item if it's new.
fn position_in<T: Key + Copy>(edit items: Set<T>, take item: T) -> Size {
  claim (old items).keys().is_prefix_of(items.keys())
  claim result < items.size and items.keys()[result] == old item

  if items.position(item) is some(position) { return position }
  items.put(item)
  items.size - 1
}

proof fn one_more_layer(
  layers: [Layer],
  node: Size?,
  later_node_of: [Size?],
  groups: [Group],
  guide: [Layer],
  waiting: [Quota],
  remainder: Remainder,
  draft: Draft,
  next: [Remainder],
) {
  require layers.size > 0, later_node_of.size == next.size
  require draft.follows(remainder, groups, guide, next),
    draft.became(layers[0], node, later_node_of)
  require every at, rest in next {
    decides(
      layers[1..],
      later_node_of[at],
      groups[1..],
      rest.seats,
      rest.quotas + waiting,
      guide[min(1, guide.size)..],
    )
  }

  require every quota in waiting { not quota.covers(groups[0]) }

  claim decides(layers, node, groups, remainder.seats, remainder.quotas + waiting, guide)

  prove every committee: Committee {
    if fills(groups, remainder.seats, committee) {
      meets(waiting, groups, committee) == meets(waiting, groups[1..], committee[1..])
    }
  }
}

// So a diagram loses none of the committees that its guide's own diagram accepts.
pub proof fn accepted_keeps_to(
  layers: [Layer],
  node: Size?,
  groups: [Group],
  seats: Int,
  committee: [List<Bool>],
) {
  require layers.size == groups.size + 1, layers[groups.size].has_nodes(0)
  require fills(groups, seats, committee), accepts(layers, seats, node, committee)
  claim layers[0].has_nodes(seats) and keeps_to(layers[1..], seats, committee)

  if groups.size > 0 {
    taken = size_of(committee[0])
    next = layers[0].edge(seats, node, taken)
    accepted_keeps_to(layers[1..], next, groups[1..], seats - taken, committee[1..])
  }
}
