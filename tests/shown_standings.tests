import random
import ties { Projection }
import ./helpers { check_standings }
import ./shown_model { Person, Scene, names }

fn summary(query: Projection<Person, Text>) -> List<Text> {
  query.standings().map(it => {
    places = if it.places is some(set) { "{set}" } else { "none" }
    "{it.row}: {it.copies}, {it.role()}, {it.at_least} to {it.at_most} times, at {places}"
  })
}

test "a value is listed once, with all the places of its look-alikes" {
  expect summary(names("a9 b8 a7 c7 d1").limit(3)) == [
    "a: 2, required, 1 to 2 times, at 0, 2",
    "b: 1, required, 1 to 1 times, at 1",
    "c: 1, optional, 0 to 1 times, at 2",
    "d: 1, excluded, 0 to 0 times, at none",
  ]
}

test "the places of neighboring ties are joined" {
  query = names("a9 b9 a5 c5").offset(1).limit(2)
  expect summary(query)[0] == "a: 2, optional, 0 to 2 times, at 0 to 1"
}

test "a look-alike that the cap cuts is still a copy, and still decides the order" {
  expect summary(names("a9 b8 | c7 | b6").cap_per_group(1, row => row.group)) == [
    "a: 1, required, 1 to 1 times, at 0",
    "b: 2, required, 1 to 1 times, at 2",
    "c: 1, required, 1 to 1 times, at 1",
  ]
}

test "a value can be required though none of its rows is" {
  query = names("a5 | a5 | b5").cap_per_group(1, row => row.group).limit(2)
  expect summary(query)[0] == "a: 2, required, 1 to 2 times, at 0 to 1"
}

test "the standings sum up the shown answers in every small world" {
  for scene in shown_model.small_scenes() { compare_with_model(scene) }
}

test "the standings sum up the shown answers in larger worlds" (seed: u32) {
  var rng = random.new(seed)
  for scene in shown_model.random_scenes(edit rng) { compare_with_model(scene) }
}

fn compare_with_model(scene: Scene) {
  (sorted, legal) = (scene.shown(scene.world.sorted(scene.world.rows)), scene.legal_answers())
  check_standings(scene.query().standings(), sorted, legal, (places, at) => places.has(at))
}
