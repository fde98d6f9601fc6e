// Chooses rows to account for as many wanted labels as one answer can hold. Each row has an id of
// its own and a label, such as the value that it shows.
//
// A greedy choice won't do: the row that it takes for one label may fill the only group that has
// another. So this is a maximum flow, from each label through its rows to their cells and ties.

part proofs/matching

import ./flows { Inlet, Network }
import ./layout { Layout }
import ./room { Room }
import ./shape
import ./verdict { Entry }

// Finds a row for as many of the wanted labels as fit in an answer. It starts from the rows in
// `start`, which have to fit and be wanted, and only exchanges them to make room for more.
pub fn largest<Label: Key + Copy + Owned>(
  layout: Layout,
  labels: [Label],
  wanted: [Label],
  start: [Size] = [],
) -> List<Size?> {
  claim are_rows_for(result, labels, wanted)
  claim is_unbeaten(layout, labels, wanted, result.count(id => id is not none))

  // The search isn't proved, but its cut shows that no choice is larger.
  (chosen, scarce) = search(layout, labels, wanted, start)
  found = hand_out(chosen, labels, wanted)
  if found.count(id => id is not none) != ceiling(layout, labels, wanted, scarce) {
    panic("a maximum flow is as large as its cut")
  }

  found
}

// Finds a row for as many of the wanted values as can have one, where each has to come from the tie
// that has the rank beside it.
pub fn by_tie<Value: Key + Copy + Owned>(
  layout: Layout,
  values: [Value],
  wanted: [Value],
  ranks: [Size],
) -> List<Size?> {
  claim are_rows_for(result, values, wanted)

  // If some rows would do for all of them, none goes without.
  claim every rows: List<Entry> {
    if layout.shape.fits(rows)
        and verdict.ranks(rows) == ranks
        and are_labeled(rows, values, wanted) {
      result.count(id => id is not none) >= wanted.size
    }
  }

  labels = labels_by_tie(layout, values)
  wanted_labels = with_ranks(wanted, ranks)
  found = largest(layout, labels, wanted_labels)
  prove every rows: List<Entry> {
    if layout.shape.fits(rows)
        and verdict.ranks(rows) == ranks
        and are_labeled(rows, values, wanted) {
      found.count(id => id is not none) >= wanted.size
    }
  } by {
    prove are_labeled(rows, labels, wanted_labels)
  }

  found
}

// Labels each row with its rank and its value, so that only look-alikes that tie share a label.
pub fn labels_by_tie<Value: Copy + Owned>(layout: Layout, values: [Value]) -> List<(Size, Value)> {
  claim result.size == values.size and values.size == layout.kinds.size
  claim every id, label in result { label == (layout.kinds[id].rank, values[id]) }

  with_ranks(values, layout.kinds.map(kind => kind.rank))
}

fn with_ranks<Value: Copy + Owned>(values: [Value], ranks: [Size]) -> List<(Size, Value)> {
  require values.size == ranks.size
  claim result.size == values.size
    and every at, label in result { label == (ranks[at], values[at]) }

  List.filled_by(values.size, at => (ranks[at], values[at]))
}

// Gives each wanted label the next of these rows that has it, until they run out.
pub fn hand_out<Label: Key + Copy + Owned>(
  ids: [Size],
  labels: [Label],
  wanted: [Label],
) -> List<Size?> {
  claim are_rows_for(result, labels, wanted)

  var waiting = Map<Label, List<Size>>(), given = List<Size?>()
  for id in reverse ids {
    invariant every label, rows in waiting { all_have(rows, labels, label) }

    waiting.get_or_insert(labels[id], []).push(id)
  }

  for at, label in wanted {
    invariant every other, rows in waiting { all_have(rows, labels, other) }
    invariant are_rows_for(given, labels, wanted[..at])

    given.push(if edit waiting.get(label) is some(rows) { rows.pop() } else { none })
  }

  given
}

// No answer holds more of the wanted labels than this, whichever are called scarce. At best it has
// all of the others, and as many rows with scarce labels as fit.
fn ceiling<Label: Key + Copy + Owned>(
  layout: Layout,
  labels: [Label],
  wanted: [Label],
  scarce: Set<Label>,
) -> Int {
  claim is_unbeaten(layout, labels, wanted, result)

  var space = Room(layout), fitted = 0
  for id, label in labels {
    invariant space.is_for(layout) and fitted == space.held.size
    invariant shuts_out(layout, labels[..id], scarce, space.held)

    while scarce.has(label) and space.fits(id) {
      invariant space.is_for(layout) and fitted == space.held.size
      invariant shuts_out(layout, labels[..id], scarce, space.held)

      space.add(id)
      fitted += 1
    }
  }

  proof cut_is_unbeaten(layout, labels, wanted, scarce, space.held)
  fitted + wanted.count(label => not scarce.has(label))
}

// Returns the chosen rows, and the labels on the source's side of a minimum cut.
fn search<Label: Key + Copy + Owned>(
  layout: Layout,
  labels: [Label],
  wanted: [Label],
  start: [Size],
) -> (List<Size>, Set<Label>) {
  var network = Network()
  ties = layout.ties.map(tie => network.add_pool(tie.places.size()))
  var cell_ranks = List.filled(layout.cells.size, Size(0))
  for kind in layout.kinds { cell_ranks[kind.cell] = kind.rank }
  cells = List.filled_by(layout.cells.size, number => {
    network.add_pool(layout.cells[number].quota, inside: ties[cell_ranks[number]])
  })

  var inlets = Map<Label, Inlet>()
  for label in wanted {
    network.want(inlets.get_or_insert_by(label, () => network.add_inlet()))
  }

  started = Set.of(start)
  var candidates = List<(Size, flows.Row)>()
  for id, kind in layout.kinds {
    inlet = inlets.get(labels[id]) else continue
    row = network.add_row(inlet, cells[kind.cell])
    candidates.push((id, row))
    if started.has(id) {
      network.choose(row, inlet, cells[kind.cell], ties[kind.rank])
    }
  }

  cut = network.fill()
  chosen = candidates.filter_map(((id, row)) => if network.is_chosen(row) { id } else { none })
  var scarce = Set<Label>()
  for label, inlet in inlets {
    if cut.is_on_source_side(inlet) { scarce.add(label) }
  }

  (chosen, scarce)
}

// What a choice is measured against. These definitions are only for claims.

// Each row that was found has the label that it was found for.
pub spec fn are_rows_for<Label: Key + Copy + Owned>(
  found: [Size?],
  labels: [Label],
  wanted: [Label],
) -> Bool {
  found.size == wanted.size and every at, row in found {
    if row is some(id) { id < labels.size and labels[id] == wanted[at] }
  }
}

pub spec fn all_have<Label: Key + Copy + Owned>(
  ids: [Size],
  labels: [Label],
  label: Label,
) -> Bool {
  every id in ids { id < labels.size and labels[id] == label }
}

// No answer holds more than `count` of the wanted labels.
pub spec fn is_unbeaten<Label: Key + Copy + Owned>(
  layout: Layout,
  labels: [Label],
  wanted: [Label],
  count: Int,
) -> Bool {
  every held: List<Label> {
    every common: List<Label> {
      if can_hold(layout, labels, held)
          and verdict.is_within(common, held)
          and verdict.is_within(common, wanted) {
        common.size <= count
      }
    }
  }
}

// Some rows that fit in an answer have just the labels in `held`.
pub spec fn can_hold<Label: Key + Copy + Owned>(
  layout: Layout,
  labels: [Label],
  held: [Label],
) -> Bool {
  any rows: List<Entry> { layout.shape.fits(rows) and are_labeled(rows, labels, held) }
}

pub spec fn are_labeled<Label: Key + Copy + Owned>(
  rows: [Entry],
  labels: [Label],
  held: [Label],
) -> Bool {
  rows.size == held.size
    and every at, row in rows { row.id < labels.size and labels[row.id] == held[at] }
}
