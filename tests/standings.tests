import random
import ties { Places, Query, Standing }
import ./helpers { check_standings }
import ./model { Row, World }

test "the rows above a tie at the limit are required, and those in it are optional" {
  query = Query<Text>.of(["ccc", "bb", "a", "BB"]).order_by(word => word.size).limit(2)
  expect query.standings().map(it => (it.row, it.role(), it.places)) == [
    ("a", :required, Places { start: 0, end: 1 }),
    ("bb", :optional, Places { start: 1, end: 2 }),
    ("BB", :optional, Places { start: 1, end: 2 }),
    ("ccc", :excluded, none),
  ]
}

test "a duplicate is required if the rest of its tie can't fill the places" {
  places = Places { start: 0, end: 2 }
  expect Query.of([7, 7, 8, 7]).limit(2).standings() == [
    Standing { row: 7, copies: 3, at_least: 1, at_most: 2, places },
    Standing { row: 8, copies: 1, at_least: 0, at_most: 1, places },
  ]
}

test "a row is required if its tie's other rows share one capped group" {
  query = Query.of([10, 11, 12, 20]).cap_per_group(1, n => n / 10).limit(2)
  expect query.standings().map(it => it.role()) == [:optional, :optional, :optional, :required]
}

test "the standings sum up the model's answers in every small world" {
  for world in model.small_worlds() { compare_with_model(world, world.query()) }
}

test "the standings sum up the model's answers in larger worlds" (seed: u32) {
  var rng = random.new(seed)
  for world in model.random_worlds(edit rng) {
    compare_with_model(world, world.scrambled_query(edit rng))
  }
}

fn compare_with_model(world: World, query: Query<Row>) {
  (sorted, legal) = (world.sorted(world.rows), world.legal_answers())
  check_standings(query.standings(), sorted, legal, (places, at) => places.start <= at < places.end)
}
