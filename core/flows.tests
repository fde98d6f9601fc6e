test "a chosen row is exchanged only to make room for more" {
  var network = Network()
  tie = network.add_pool(2)
  (shared, other) = (network.add_pool(1, inside: tie), network.add_pool(1, inside: tie))
  (a, b) = (network.add_inlet(), network.add_inlet())
  rows = [network.add_row(a, other), network.add_row(a, shared), network.add_row(b, shared)]

  network.want(a)
  network.choose(rows[1], a, shared, tie)
  _ = network.fill()
  expect rows.map(row => network.is_chosen(row)) == [false, true, false]

  network.want(b)
  _ = network.fill()
  expect rows.map(row => network.is_chosen(row)) == [true, false, true]
}

test "a label that goes short is on the source's side of the cut" {
  var network = Network()
  tie = network.add_pool(1)
  (crowded, roomy) = (network.add_pool(2, inside: tie), network.add_pool(1))
  (a, b) = (network.add_inlet(), network.add_inlet())
  rows = [network.add_row(a, crowded), network.add_row(a, crowded), network.add_row(b, roomy)]
  for label in [a, a, b] { network.want(label) }

  cut = network.fill()
  expect rows.count(row => network.is_chosen(row)) == 2
  expect cut.is_on_source_side(a) and not cut.is_on_source_side(b)
}
