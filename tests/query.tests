import sim
import tasks
import ties { NotANumber, Query }

data Player { name: Text, team: Text, score: Int, age: Int? = none }

const ann = Player { name: "Ann", team: "red", score: 9, age: 30 }
const bob = Player { name: "Bob", team: "red", score: 7 }
const cy = Player { name: "Cy", team: "blue", score: 7, age: 20 }
const dee = Player { name: "Dee", team: "blue", score: 5 }

fn everyone() -> Query<Player> { Query.of([dee, bob, ann, cy]) }
fn by_score() -> Query<Player> { everyone().order_by(player => player.score, :descending) }

test "with no sort key, all the rows tie" {
  expect everyone().accepts([cy, ann, dee, bob])
  expect everyone().limit(1).accepts([dee])
  expect not everyone().accepts([cy, ann, dee])
}

test "a later sort key only breaks the ties of an earlier one" {
  query = by_score().order_by(player => player.name, :descending)
  expect query.accepts([ann, cy, bob, dee])
  expect not query.accepts([ann, bob, cy, dee])
  expect not query.accepts([dee, cy, bob, ann])
}

test "rows with no key tie, and go where they're told in either direction" {
  expect everyone().order_by_optional(p => p.age, :first).accepts([bob, dee, cy, ann])
  expect everyone().order_by_optional(p => p.age, :last).accepts([cy, ann, dee, bob])
  expect everyone().order_by_optional(p => p.age, :first, :descending).accepts([dee, bob, ann, cy])
  expect everyone().order_by_optional(p => p.age, :last, :descending).accepts([ann, cy, bob, dee])
  expect not everyone().order_by_optional(p => p.age, :last).accepts([bob, dee, cy, ann])
}

test "rows that differ tie if their keys are equal" {
  query = Query<Text>.of(["b", "B", "a"]).order_by(word => word.lower_ascii())
  expect query.accepts(["a", "b", "B"]) and query.accepts(["a", "B", "b"])
  expect not query.accepts(["a", "b", "b"])
}

test "a key or a group can borrow from its row" {
  expect by_score().cap_per_group(1, player => player.team[..1]).accepts([ann, cy])
  expect everyone().order_by(player => player.name[1..]).accepts([dee, ann, bob, cy])
}

test "the cap comes before the offset and the limit, whichever is given first" {
  query = by_score().limit(1).offset(1).cap_per_group(1, player => player.team)
  expect query.accepts([cy])
  expect not query.accepts([bob])
}

test "a sort key keeps the cap, the offset and the limit that were given before it" {
  cut = everyone().cap_per_group(1, player => player.team).offset(1).limit(1)
  expect cut.order_by(player => player.score, :descending).accepts([cy])
  expect not cut.order_by(player => player.score, :descending).accepts([bob])
  expect cut.order_by_optional(player => player.age, :last).accepts([ann])
}

test "a second offset or limit replaces the first, whether it's larger or smaller" {
  first = each(0, 1, 3)
  expect by_score().limit(first).limit(2).accepts([ann, bob])
  expect by_score().offset(first).offset(2).accepts([bob, dee])
}

test "rows with no group are a group of their own" {
  query = by_score().cap_per_group(1, player => player.age)
  expect query.accepts([ann, bob, cy])
  expect not query.accepts([ann, bob, cy, dee])
}

test "a row that doesn't qualify is rejected, even if its key is right" {
  expect not by_score().limit(1).accepts([Player { ..ann, team: "green" }])
}

test "the only answer is empty when nothing is left" {
  query = each(
    Query<Player>.of([]),
    by_score().limit(0),
    by_score().offset(4),
    by_score().offset(Int.max_value()).limit(Int.max_value()),
    by_score().cap_per_group(0, player => player.team),
  )

  expect query.accepts([]) and not query.accepts([ann])
}

test "float keys tie only if they're equal, as the two zeros are" {
  scores = [0.0, -0.0, 0.3, 0.1 + 0.2, F64.infinity()]
  query = Query.of([0, 1, 2, 3, 4]).order_by(id => scores[id])
  expect query.accepts([0, 1, 2, 3, 4]) and query.accepts([1, 0, 2, 3, 4])
  expect not query.accepts([0, 1, 3, 2, 4])
}

test "a NaN in a sort key is refused" {
  scores = [1.0, 0.0 / 0.0]
  expect Query.of([0, 0, 1]).order_by(id => scores[id]) fails NotANumber { at: 2 }
  expect Query.of([0, 1, 1]).order_by_optional(id => scores[id], :last) fails NotANumber { at: 1 }
  expect Query.of([1, 0]).order_by(id => (id, scores[id])) fails NotANumber { at: 0 }
}

test "a second cap doesn't silently replace the first" {
  sim.allow_panics(1)
  expect tasks.isolated(() => {
    everyone().cap_per_group(1, p => p.team).cap_per_group(2, p => p.age).accepts([])
  }) fails tasks.StopReport { .. }
}

test "a negative cap, offset or limit panics, and 0 doesn't" {
  sim.allow_panics(3)
  count = each(0, -1, Int.min_value())
  expect panics(() => everyone().cap_per_group(count, p => p.team)) == (count < 0)
  expect panics(() => everyone().offset(count)) == (count < 0)
  expect panics(() => everyone().limit(count)) == (count < 0)
}

fn panics(build: fn() -> Query<Player>) -> Bool {
  _ = tasks.isolated(build) catch tasks.StopReport(_) { return true }
  false
}
