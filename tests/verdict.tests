import random
import ties { Report }
import ./helpers { by_tens }
import ./model

test "in every small world, exactly the model's answers are accepted" {
  candidates = model.all_lists(model.small_rows, 3)
  for world in model.small_worlds() {
    query = world.query()
    legal = world.legal_answers()
    for answer in legal { expect query.accepts(answer) }
    for answer in candidates { expect query.accepts(answer) == legal.has(answer) }
  }
}

test "in larger worlds, a damaged answer is accepted only if the model gives it" (seed: u32) {
  var rng = random.new(seed)
  for world in model.random_worlds(edit rng) {
    query = world.scrambled_query(edit rng)
    legal = world.legal_answers()
    for answer in legal.first_items(10) + legal.last_items(10) {
      expect query.accepts(answer)
      damaged = world.damage(answer, edit rng)
      expect query.accepts(damaged) == legal.has(damaged)
    }
  }
}

test "verify fails with the report, and only for illegal rows" {
  query = by_tens([10, 11, 20]).limit(2)
  query.verify([11, 10])
  expect query.verify([11, 20]) fails Report { is_legal: false, nearest: [11, 10], .. }
}
