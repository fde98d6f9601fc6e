// Chooses rows to account for as many wanted labels as one answer can hold. Each row has an id of
// its own and a label, such as the value that it shows.
//
// A greedy choice won't do: the row that it takes for one label may fill the only group that has
// another. So this is a maximum flow, from each label through its rows to their cells and ties.

part proofs/matching

import graph
import ./layout { Layout }
import ./room { Room }
import ./shape
import ./verdict { Entry }

// Finds a row for as many of the wanted labels as fit in an answer. It starts from the rows in
// `start`, which have to fit and be wanted, and only exchanges them to make room for more.
pub fn largest<Label: Key + Copy + Owned>(
  layout: Layout,
  labels: [Label],
  wanted: [Label],
  start: [Size] = [],
) -> List<Size?> {
  claim are_rows_for(result, labels, wanted)
  claim is_unbeaten(layout, labels, wanted, result.count(id => id is not none))

  // The search isn't proved, but its cut shows that no choice is larger.
  (chosen, scarce) = search(layout, labels, wanted, start)
  found = hand_out(chosen, labels, wanted)
  if found.count(id => id is not none) != ceiling(layout, labels, wanted, scarce) {
    panic("a maximum flow is as large as its cut")
  }

  found
}

// Finds a row for as many of the wanted values as can have one, where each has to come from the tie
// that has the rank beside it.
pub fn by_tie<Value: Key + Copy + Owned>(
  layout: Layout,
  values: [Value],
  wanted: [Value],
  ranks: [Size],
) -> List<Size?> {
  claim are_rows_for(result, values, wanted)

  // If some rows would do for all of them, none goes without.
  claim every rows: List<Entry> {
    if layout.shape.fits(rows)
        and verdict.ranks(rows) == ranks
        and are_labeled(rows, values, wanted) {
      result.count(id => id is not none) >= wanted.size
    }
  }

  labels = with_ranks(values, layout.kinds.map(kind => kind.rank))
  wanted_labels = with_ranks(wanted, ranks)
  found = largest(layout, labels, wanted_labels)
  prove every rows: List<Entry> {
    if layout.shape.fits(rows)
        and verdict.ranks(rows) == ranks
        and are_labeled(rows, values, wanted) {
      found.count(id => id is not none) >= wanted.size
    }
  } by {
    prove are_labeled(rows, labels, wanted_labels)
  }

  found
}

fn with_ranks<Value: Copy + Owned>(values: [Value], ranks: [Size]) -> List<(Size, Value)> {
  require values.size == ranks.size
  claim result.size == values.size
    and every at, label in result { label == (ranks[at], values[at]) }

  List.filled_by(values.size, at => (ranks[at], values[at]))
}

// Gives each wanted label the next of these rows that has it, until they run out.
pub fn hand_out<Label: Key + Copy + Owned>(
  ids: [Size],
  labels: [Label],
  wanted: [Label],
) -> List<Size?> {
  claim are_rows_for(result, labels, wanted)

  var waiting = Map<Label, List<Size>>(), given = List<Size?>()
  for id in reverse ids {
    invariant every label, rows in waiting { all_have(rows, labels, label) }

    waiting.get_or_insert(labels[id], []).push(id)
  }

  for at, label in wanted {
    invariant every other, rows in waiting { all_have(rows, labels, other) }
    invariant are_rows_for(given, labels, wanted[..at])

    given.push(if edit waiting.get(label) is some(rows) { rows.pop() } else { none })
  }

  given
}

// No answer holds more of the wanted labels than this, whichever are called scarce. At best it has
// all of the others, and as many rows with scarce labels as fit.
fn ceiling<Label: Key + Copy + Owned>(
  layout: Layout,
  labels: [Label],
  wanted: [Label],
  scarce: Set<Label>,
) -> Int {
  claim is_unbeaten(layout, labels, wanted, result)

  var space = Room(layout), fitted = 0
  for id, label in labels {
    invariant space.is_for(layout) and fitted == space.held.size
    invariant shuts_out(layout, labels[..id], scarce, space.held)

    while scarce.has(label) and space.fits(id) {
      invariant space.is_for(layout) and fitted == space.held.size
      invariant shuts_out(layout, labels[..id], scarce, space.held)

      space.add(id)
      fitted += 1
    }
  }

  proof cut_is_unbeaten(layout, labels, wanted, scarce, space.held)
  fitted + wanted.count(label => not scarce.has(label))
}

const source = 0
const sink = 1
const first_tie = 2

// Returns the chosen rows, and the labels on the source's side of a minimum cut.
fn search<Label: Key + Copy + Owned>(
  layout: Layout,
  labels: [Label],
  wanted: [Label],
  start: [Size],
) -> (List<Size>, Set<Label>) {
  first_cell = first_tie + layout.ties.size
  first_label = first_cell + layout.cells.size

  // Each tie, cell and label has one pipe of its own, at the same position as its node.
  var pipes = List.filled(first_label, Pipe { from: sink, to: sink, capacity: 0 })
  for kind in layout.kinds {
    (tie, cell) = (first_tie + kind.rank, first_cell + kind.cell)
    pipes[tie] = Pipe { from: tie, to: sink, capacity: layout.ties[kind.rank].places.size() }
    pipes[cell] = Pipe { from: cell, to: tie, capacity: layout.cells[kind.cell].quota }
  }

  var nodes = Map<Label, Size>()
  for label in wanted {
    node = copy nodes.get_or_insert(label, pipes.size)
    if node == pipes.size { pipes.push(Pipe { from: source, to: node, capacity: 0 }) }
    pipes[node].capacity += 1
  }

  // The rows' pipes come after those.
  first_row = pipes.size
  started = Set.of(start)
  var candidates = List<Size>()
  for id, kind in layout.kinds {
    label = nodes.get(labels[id]) else continue
    (tie, cell, row) = (first_tie + kind.rank, first_cell + kind.cell, pipes.size)
    candidates.push(id)
    pipes.push(Pipe { from: label, to: cell, capacity: 1 })
    if started.has(id) {
      for pipe in [label, row, cell, tie] { pipes[pipe].flow += 1 }
    }
  }

  is_source_side = fill(edit pipes, first_row)
  var chosen = List<Size>()
  for index, id in candidates {
    if pipes[first_row + index].flow == 1 { chosen.push(id) }
  }

  (chosen, Set.of(wanted.filter(label => is_source_side[nodes[label]])))
}

// The size of the longest start of `wanted` that `is_allowed`, given its size and how many of its
// labels these rows of one tie can account for within their cells' quotas. Whatever is shorter than
// an allowed start has to be allowed too.
pub fn longest_start<Label: Key + Copy + Owned>(
  layout: Layout,
  tied: [Size],
  labels: [Label],
  wanted: [Label],
  is_allowed: fn(size: Int, matched: Int) -> Bool,
) -> Size {
  claim result <= wanted.size

  // As in `search`, a cell's or a label's own pipe is at its node, and the rows' pipes come last.
  var pipes = List.filled(sink + 1, Pipe { from: sink, to: sink, capacity: 0 })
  var cells = Map<Size, Size>(), nodes = Map<Label, Size>(), row_pipes = List<Pipe>()
  for id in tied {
    number = layout.kinds[id].cell
    cell = copy cells.get_or_insert(number, pipes.size)
    if cell == pipes.size {
      pipes.push(Pipe { from: cell, to: sink, capacity: layout.cells[number].quota })
    }

    label = copy nodes.get_or_insert(labels[id], pipes.size)
    if label == pipes.size { pipes.push(Pipe { from: source, to: label, capacity: 0 }) }
    row_pipes.push(Pipe { from: label, to: cell, capacity: 1 })
  }

  node_count = pipes.size
  pipes.append(row_pipes)

  // The size doubles until it's too large, so that a short start costs little however much is
  // wanted, and then the gap is halved. Each trial goes on from the flow of the last allowed one.
  var allowed: Size = 0, refused = wanted.size + 1
  while refused - allowed > 1 {
    size = min(2 * allowed + 1, (allowed + refused) / 2)
    var trial = copy pipes
    for label in wanted[allowed..size] {
      if nodes.get(label) is some(node) { trial[node].capacity += 1 }
    }

    _ = fill(edit trial, node_count)
    if is_allowed(size, trial[node_count..].sum(pipe => pipe.flow)) {
      pipes = trial
      allowed = size
    } else {
      refused = size
    }
  }

  allowed
}

data Pipe { from: Size, to: Size, capacity: Size, flow: Size = 0 }

// Raises the flow to a maximum. Returns which nodes the source could still send more to.
fn fill(edit pipes: List<Pipe>, node_count: Size) -> List<Bool> {
  // A pipe has an edge for what it can still take, and one back for what it can give up.
  var edges = List<(Int, Int)>(), capacities = List<u32>()
  for pipe in pipes {
    edges.extend([(pipe.from, pipe.to), (pipe.to, pipe.from)])
    capacities.extend([u32(pipe.capacity - pipe.flow), u32(pipe.flow)])
  }

  network = graph.Network.from_edges(node_count, edges) else panic("there are too many rows")
  added = network.max_flow(source, sink, capacities)
  for at, edit pipe in pipes {
    pipe.flow += Int(added.edge_flows[2 * at]) - Int(added.edge_flows[2 * at + 1])
  }

  added.is_source_side
}

// What a choice is measured against. These definitions are only for claims.

// Each row that was found has the label that it was found for.
pub spec fn are_rows_for<Label: Key + Copy + Owned>(
  found: [Size?],
  labels: [Label],
  wanted: [Label],
) -> Bool {
  found.size == wanted.size and every at, row in found {
    if row is some(id) { id < labels.size and labels[id] == wanted[at] }
  }
}

pub spec fn all_have<Label: Key + Copy + Owned>(
  ids: [Size],
  labels: [Label],
  label: Label,
) -> Bool {
  every id in ids { id < labels.size and labels[id] == label }
}

// No answer holds more than `count` of the wanted labels.
pub spec fn is_unbeaten<Label: Key + Copy + Owned>(
  layout: Layout,
  labels: [Label],
  wanted: [Label],
  count: Int,
) -> Bool {
  every held: List<Label> {
    every common: List<Label> {
      if can_hold(layout, labels, held)
          and verdict.is_within(common, held)
          and verdict.is_within(common, wanted) {
        common.size <= count
      }
    }
  }
}

// Some rows that fit in an answer have just the labels in `held`.
pub spec fn can_hold<Label: Key + Copy + Owned>(
  layout: Layout,
  labels: [Label],
  held: [Label],
) -> Bool {
  any rows: List<Entry> { layout.shape.fits(rows) and are_labeled(rows, labels, held) }
}

pub spec fn are_labeled<Label: Key + Copy + Owned>(
  rows: [Entry],
  labels: [Label],
  held: [Label],
) -> Bool {
  rows.size == held.size
    and every at, row in rows { row.id < labels.size and labels[row.id] == held[at] }
}
