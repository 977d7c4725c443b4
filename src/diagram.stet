// A decision diagram of the ways to share the seats among the groups, under some quotas.
//
// There's a layer for each group, and one more for the end. A node stands for what's left to do
// when its group's turn comes, and has an edge for each number of seats that the group may take.
// Dead ends are removed, and nodes with the same edges are merged.
import ./remainder { Remainder, Supply }
import ./rules { Group, Quota }

// `edges[taken]` is a node of the next layer, among those with `taken` fewer seats left.
pub data Node { edges: List<Size?> }

// The nodes are sorted by the number of seats that they have left, and numbered within each.
pub data Layer { by_seats: List<List<Node>> }

// There's no root if no committee meets the quotas.
pub data Diagram { layers: List<Layer>, root: Size? }

pub fn Node.next(self, taken: Int) -> Size? { try @edges.get(taken) }

pub fn Layer.nodes(self, seats: Int) -> [Node] {
  if 0 <= seats < @by_seats.size { @by_seats[seats] } else { [] }
}

pub fn Diagram.new(groups: [Group], quotas: [Quota], seats: Size) -> Diagram {
  Built { layers, node_of } = build(groups, [Remainder { seats, quotas }])
  Diagram { layers, root: node_of[0] }
}

// The layers for some groups, and the node in the first of them for each remainder, if it has one.
data Built { layers: List<Layer>, node_of: List<Size?> }

// A node before merging, whose edges are positions in the next layer's list of remainders.
data Draft { seats: Size, node: Node }

fn build(groups: [Group], take remainders: List<Remainder>) -> Built {
  if groups.is_empty() {
    node_of = remainders.map(remainder => if is_finished(remainder) { some(Size(0)) } else { none })
    return Built { layers: [Layer { by_seats: [[Node { edges: [] }]] }], node_of }
  }

  (drafts, next) = explore(groups, take remainders)
  later = build(groups[1..], take next)
  (layer, node_of) = merge(drafts, later.node_of)
  var layers = take later.layers
  layers.insert(0, layer)
  Built { layers, node_of }
}

fn is_finished(remainder: Remainder) -> Bool {
  remainder.seats == 0 and remainder.quotas.all(quota => quota.min == 0)
}

// Tries each number of seats for the first group. Returns a draft for each remainder, and the
// remainders that they lead to.
fn explore(groups: [Group], take remainders: List<Remainder>) -> (List<Draft>, List<Remainder>) {
  supply = Supply.of(groups[1..])
  var drafts = List<Draft>(), next = Set<Remainder>()
  for remainder in remainders {
    var edges = List<Size?>()
    for taken in 0..min(groups[0].size, remainder.seats) + 1 {
      if remainder.after(groups, taken, supply) is some(rest) {
        edges.grow_to(taken, none)
        edges.push(position_in(edit next, rest))
      }
    }

    drafts.push(Draft { seats: remainder.seats, node: Node { edges } })
  }

  (drafts, next.into_list())
}

// Returns a layer, and each draft's node in it.
fn merge(drafts: [Draft], later_node_of: [Size?]) -> (Layer, List<Size?>) {
  var by_seats = List<Set<Node>>(), node_of = List<Size?>()
  for draft in drafts {
    node = redirected(draft.node, later_node_of)
    if node.edges.is_empty() {
      node_of.push(none)
    } else {
      by_seats.grow_to(draft.seats + 1, Set())
      node_of.push(position_in(edit by_seats[draft.seats], node))
    }
  }

  (Layer { by_seats: by_seats.map(nodes => nodes.keys()) }, node_of)
}

// Points the edges at the merged nodes. The last edge that's kept always leads somewhere.
fn redirected(node: Node, node_of: [Size?]) -> Node {
  var edges = List<Size?>()
  for taken, edge in node.edges {
    if edge is some(position) and node_of[position] is some(target) {
      edges.grow_to(taken, none)
      edges.push(target)
    }
  }

  Node { edges }
}

// Adds the item if it's new.
fn position_in<T: Key>(edit items: Set<T>, take item: T) -> Size {
  if items.position(item) is some(position) { return position }
  items.put(item)
  items.size - 1
}
