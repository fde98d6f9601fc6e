// A model for worlds of hundreds of rows, which have too many orderings to try. It counts what one
// ordering allows, and tries every way to cut the returned rows into stretches. It's compared with
// the model that tries every ordering, and shares no code with the package.
import random
import ./model { Row, World }

// What a row competes with: its own copies, its group's rows in its tie, and all of its tie. A tie
// is named by how many rows are strictly better.
type Pool = copies(Row) | cell(Int, Int?) | tie(Int)

// How many rows of each pool an answer may have, and the pools of each qualifying row.
pub type Limits { most: Map<Pool, Int>, pools: Map<Row, List<Pool>>, answer_size: Size }

pub fn Limits.new(world: World) -> Limits {
  pools = Map<Row, List<Pool>>.of(world.rows, row => {
    tie = world.rows.count(other => world.is_before(other, row))
    (row, [:copies(row), :cell(tie, world.group_of(row)), :tie(tie)])
  })

  ordering = world.sorted(world.rows)
  answer = world.run(ordering)
  var most = Map<Pool, Int>()
  for row in ordering { most.increment(pools[row][0]) }
  for row in World { ..world, offset: 0, limit: none }.run(ordering) {
    most.increment(pools[row][1])
  }

  for row in answer { most.increment(pools[row][2]) }
  Limits { most, pools, answer_size: answer.size }
}

// The fewest missing and surplus rows that a legal answer has, and then the fewest misplaced ones.
pub fn Limits.least_distance(self, returned: [Row]) -> (Int, Int) {
  qualifying = returned.filter(row => @pools.has(row))
  shared = @fitting(qualifying)[qualifying.size]
  (@answer_size + returned.size - 2 * shared, shared - @most_in_order(qualifying))
}

// Item n is how many of the first n rows can be in one answer.
fn Limits.fitting(self, rows: [Row]) -> List<Int> {
  var used = Map<Pool, Int>(), counts: List<Int> = [0]
  for at, row in rows {
    fits = @pools[row].all(pool => (used.get(pool) else 0) < (@most.get(pool) else 0))
    if fits {
      for pool in @pools[row] { used.increment(pool) }
    }

    counts.push(counts[at] + Int(fits))
  }

  counts
}

fn Limits.most_in_order(self, rows: [Row]) -> Int {
  ties = rows.map(row => if @pools[row][2] is :tie(tie) { tie } else { panic("it's a tie") })

  // Item n is the most of the first n rows that are in order, from the ties so far.
  var best = List.filled(rows.size + 1, 0)
  for tie in Set.of(ties).keys().sorted() {
    places = List.filled_by(rows.size, at => at).filter(at => ties[at] == tie)
    before = copy best
    for first, start in places {
      counts = @fitting(places[first..].map(at => rows[at]))
      for index, end in places[first..] {
        best[end + 1] = max(best[end + 1], before[start] + counts[index + 1])
      }
    }

    for at in 1..best.size { best[at] = max(best[at], best[at - 1]) }
  }

  best[rows.size]
}

// A world of up to 300 rows. Each of its features may be rare or common.
pub fn large_world(edit rng: random.Rng) -> World {
  size = 10 + rng.below(291)
  (scores, teams, labels) = (spread(edit rng), spread(edit rng), spread(edit rng))
  rows = List.filled_by(size, _ => {
    Row { score: rng.below(scores), team: rng.below(teams), label: rng.below(labels) }
  })

  cap = if rng.below(3) == 0 { none } else { some(Size(1 + rng.below(1 + size / teams))) }
  limit = if rng.below(3) == 0 { none } else { some(Size(rng.below(size))) }
  world = World { rows, cap, offset: rng.below(2) * rng.below(size / 3), limit }
  if rng.below(2) == 0 { world } else { world.with_any_keys(edit rng) }
}

fn spread(edit rng: random.Rng) -> Int { 1 + rng.below(1 << rng.below(8)) }
