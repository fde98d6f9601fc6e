import random
import sim
import tasks
import ties { NotANumber, Projection }
import ./model
import ./shown_model { names, names_of, people }

// The lists of up to three letters that a query accepts.
fn accepted(query: Projection<shown_model.Person, Text>) -> List<Text> {
  letters: List<Text> = ["a", "b", "c", "d"]
  model.all_lists(letters, 3)
    .filter(list => query.accepts(list))
    .map(list => list.join(""))
    .sorted()
}

test "a value may come from any tie that has it" {
  expect accepted(names("a9 b8 a7 c7 d1").limit(3)) == ["aba", "abc"]
  expect accepted(names("a9 b9 a5 c5").offset(1).limit(2)) == ["aa", "ac", "ba", "bc"]
}

test "a value may come from any group that has it, whatever the order of the rows" (seed: u32) {
  var rows = people("a5 b5 d5 | a5 c5"), rng = random.new(seed)
  rng.shuffle(edit rows)
  without_d = names_of(rows.filter(row => row.name != "d")).cap_per_group(1, row => row.group)
  expect accepted(without_d) == ["aa", "ab", "ac", "ba", "bc", "ca", "cb"]
  expect not names_of(rows).cap_per_group(1, row => row.group).accepts(["b", "d"])
}

data Hit { title: Text, score: F64, boost: F64 }

fn hits(boost: F64, score_of_y: F64 = 0.5) -> List<Hit> {
  [("x", 0.9), ("y", score_of_y), ("x", 0.5), ("z", 0.1)].map(((title, score)) => Hit {
    title,
    score,
    boost,
  })
}

test "rows may hold floats, and even a NaN that isn't in a sort key" {
  rows = hits(each(1.0, 0.0 / 0.0))
  titles = Projection.of(rows, hit => hit.title).order_by(hit => hit.score, :descending).limit(2)
  expect titles.accepts(["x", "x"]) and titles.accepts(["x", "y"])
  expect not titles.accepts(["y", "x"])

  scored = Projection
    .of(rows, hit => (hit.title, (hit.score * 100.0).round().to_int()))
    .order_by(hit => hit.score, :descending)
    .limit(2)
  expect scored.accepts([("x", 90), ("x", 50)]) and not scored.accepts([("x", 90), ("x", 90)])
}

test "a NaN in a sort key is refused, and its row is named" {
  query = Projection.of(hits(1.0, score_of_y: 0.0 / 0.0), hit => hit.title)
  expect query.order_by(hit => hit.score, :descending) fails NotANumber { at: 1 }
  expect query.order_by_optional(hit => hit.score, :last) fails NotANumber { at: 1 }
}

test "a key or a group can borrow from its row" {
  query = Projection.of(people("a1 b2 b3"), row => row.score)
  expect query.order_by(row => row.name[..1], :descending).accepts([3, 2, 1])
  expect query.cap_per_group(1, row => row.name[..1]).accepts([3, 1])
}

test "a second cap panics, and a second offset or limit replaces the first" {
  sim.allow_panics(1)
  expect accepted(names("a9 b8 c7").offset(2).limit(3).offset(1).limit(1)) == ["b"]
  expect tasks.isolated(() => {
    names("a9").cap_per_group(1, row => row.group).cap_per_group(2, row => row.name).accepts([])
  }) fails tasks.StopReport { .. }
}

test "in every small world, exactly the model's values are accepted" {
  set_time_limit(120s)
  for scene in shown_model.small_scenes() {
    (query, legal) = (scene.query(), scene.legal_answers())
    for answer in legal + model.all_lists([0, 1], 3) {
      expect query.accepts(answer) == legal.has(answer)
    }
  }
}

test "in larger worlds, changed values are accepted only if the model shows them" (seed: u32) {
  var rng = random.new(seed)
  for scene in shown_model.random_scenes(edit rng) {
    (query, legal, values) = (scene.query(), scene.legal_answers(), scene.values())
    for answer in legal.first_items(5) + legal.last_items(5) {
      expect query.accepts(answer)
      changed =
        answer.map(value => if rng.below(3) == 0 { values[rng.below(values.size)] } else { value })
      for returned in [changed, scene.damaged_answer(edit rng)] {
        expect query.accepts(returned) == legal.has(returned)
      }
    }
  }
}
