// A flow network that chooses rows. Each unit of flow goes from the source to a wanted label,
// through one row that has it, and then through that row's pools to the sink.
//
// Where several choices are as large, the order in which the parts were added decides among them,
// and so decides which nearest answer a report gives.

import graph

const source = 0
const sink = 1

data Pipe { from: Size, to: Size, capacity: Size, flow: Size = 0 }

pub type Network { node_count: Size, pipes: List<Pipe> }

// A label's node, and the position of its pipe from the source.
pub type Inlet { node: Size, pipe: Size }

// A cell's or a tie's node, and the position of its pipe toward the sink.
pub type Pool { node: Size, pipe: Size }

// The position of a row's pipe.
pub type Row { pipe: Size }

pub fn Network.new() -> Network { Network { node_count: sink + 1, pipes: [] } }

// Adds a label that isn't wanted yet.
pub fn Network.add_inlet(edit self) -> Inlet {
  node = @add_node()
  Inlet { node, pipe: @add_pipe(source, node, 0) }
}

// Adds a pool that holds this many rows. Those also count toward any pool that it's inside.
pub fn Network.add_pool(edit self, capacity: Size, inside: Pool? = none) -> Pool {
  node = @add_node()
  Pool { node, pipe: @add_pipe(node, inside?.node else sink, capacity) }
}

pub fn Network.add_row(edit self, label: Inlet, cell: Pool) -> Row {
  Row { pipe: @add_pipe(label.node, cell.node, 1) }
}

fn Network.add_node(edit self) -> Size {
  @node_count += 1
  @node_count - 1
}

fn Network.add_pipe(edit self, from: Size, to: Size, capacity: Size) -> Size {
  @pipes.push(Pipe { from, to, capacity })
  @pipes.size - 1
}

// Asks for one more row with this label.
pub fn Network.want(edit self, label: Inlet) { @pipes[label.pipe].capacity += 1 }

// Chooses a row ahead of `fill`. Its label has to be wanted, and its pools have to have room.
pub fn Network.choose(edit self, row: Row, label: Inlet, cell: Pool, tie: Pool) {
  for pipe in [label.pipe, row.pipe, cell.pipe, tie.pipe] { @pipes[pipe].flow += 1 }
}

pub fn Network.is_chosen(self, row: Row) -> Bool { @pipes[row.pipe].flow == 1 }

// The nodes that the source could still send more to, once the flow is a maximum.
pub type MinimumCut { is_source_side: List<Bool> }

pub fn MinimumCut.is_on_source_side(self, label: Inlet) -> Bool { @is_source_side[label.node] }

// Chooses as many rows as can be. It only exchanges a chosen row to make room for more.
pub fn Network.fill(edit self) -> MinimumCut {
  // A pipe has an edge for what it can still take, and one back for what it can give up.
  var edges = List<(Int, Int)>(), capacities = List<u32>()
  edges.reserve(2 * @pipes.size)
  capacities.reserve(2 * @pipes.size)
  for pipe in @pipes {
    edges.extend([(pipe.from, pipe.to), (pipe.to, pipe.from)])
    capacities.extend([u32(pipe.capacity - pipe.flow), u32(pipe.flow)])
  }

  residual = graph.Network.from_edges(@node_count, edges) else panic("there are too many rows")
  added = residual.max_flow(source, sink, capacities)
  for at, edit pipe in @pipes {
    pipe.flow += Int(added.edge_flows[2 * at]) - Int(added.edge_flows[2 * at + 1])
  }

  MinimumCut { is_source_side: added.is_source_side }
}
