// Shown values that came back in order get few marks, however far they are from their places: when
// some were only dropped or only added, and when the offset was wrong.
import random
import ties { Projection }
import ./counting_model
import ./helpers { count_marks, numbers_below, without }
import ./model { Row, World }
import ./shown_model { Scene, View }

fn status(n: Int, closed: Int) -> Text {
  if n < closed { "closed" } else { "open" }
}

test "an ignored offset only gives surplus values" {
  set_time_limit(120s)
  (size, closed) = each((1000, 400), (100_000, 5))
  rows = numbers_below(size)
  query = Projection.of(rows, n => status(n, closed)).order_by(n => n).offset(closed)
  report = query.check(rows.map(n => status(n, closed)))
  expect count_marks(report) == (0, closed, 0)
  expect report.surplus.all(it => it.row == "closed" and it.reason == :before_offset)
}

test "dropped values are only missing" {
  rows = numbers_below(10_000)
  report = Projection.of(rows, n => n / 1000).order_by(n => n).check(rows[100..].map(n => n / 1000))
  expect count_marks(report) == (100, 0, 0)
  expect report.missing.all(it => it.row == 0 and it.is_required)
}

test "an ignored cap only gives surplus values" {
  rows = numbers_below(10_000)
  query = Projection.of(rows, n => n / 1000).order_by(n => n / 2).cap_per_group(1, n => n / 2)
  expect count_marks(query.check(rows.map(n => n / 1000))) == (0, 5000, 0)
}

test "values that are only dropped are only missing, and added ones are only surplus" (seed: u32) {
  set_time_limit(120s)
  drop_some_values(seed)
  add_some_values(seed)
  add_or_drop_one_value(seed)
  add_each_value_at_each_place(seed)
}

// `returned` is `legal` with values dropped, or with values added. Each of those gets one mark.
fn expect_a_mark_for_each(query: Projection<Row, Int>, legal: [Int], returned: [Int]) {
  added = returned.size - legal.size
  expect count_marks(query.check(returned)) == (max(-added, 0), max(added, 0), 0)
}

fn drop_some_values(seed: u32) {
  var rng = random.new(seed)
  for scene in scenes(edit rng) {
    legal = scene.shown(scene.some_rows(edit rng))
    slips = slips_in(legal.size, edit rng)
    returned = numbers_below(legal.size).filter(at => not slips.has(at)).map(at => legal[at])
    expect_a_mark_for_each(scene.query(), legal, returned)
  }
}

fn add_some_values(seed: u32) {
  var rng = random.new(seed)
  for scene in scenes(edit rng) {
    (values, legal) = (scene.values(), scene.shown(scene.some_rows(edit rng)))
    var returned = copy legal
    for at in slips_in(legal.size + 1, edit rng) {
      returned.insert(at, values[rng.below(values.size)])
    }

    expect_a_mark_for_each(scene.query(), legal, returned)
  }
}

// These scenes have any keys, groups and views.
fn add_or_drop_one_value(seed: u32) {
  var rng = random.new(seed)
  large = Scene { world: counting_model.large_world(edit rng), view: View.all[rng.below(4)] }
  crowded = shown_model.crowded_scene(10 + rng.below(90), 1 + rng.below(8), edit rng)
  for scene in shown_model.random_scenes(edit rng) + [large, crowded] {
    (query, values) = (scene.query(), scene.values())
    legal = scene.shown(scene.some_rows(edit rng))
    expect query.accepts(legal)

    var added = copy legal
    added.insert(rng.below(legal.size + 1), values[rng.below(values.size)])
    expect_a_mark_for_each(query, legal, added)
    if legal.is_empty() { continue }
    expect_a_mark_for_each(query, legal, without(legal, [rng.below(legal.size)]))
  }
}

// This scene is a few crowded ties.
fn add_each_value_at_each_place(seed: u32) {
  var rng = random.new(seed)
  scene = shown_model.crowded_scene(8 + rng.below(16), 2 + rng.below(2), edit rng)
  (query, legal) = (scene.query(), scene.shown(scene.some_rows(edit rng)))
  for at in 0..=legal.size {
    for value in scene.values() {
      var added = copy legal
      added.insert(at, value)
      expect_a_mark_for_each(query, legal, added)
    }
  }
}

// Some positions below `size`, in order. They're a stretch, or are scattered through one.
fn slips_in(size: Size, edit rng: random.Rng) -> Set<Int> {
  (a, b, gap) = (rng.below(size + 1), rng.below(size + 1), 1 + rng.below(3))
  Set.of(numbers_below(size)[min(a, b)..max(a, b)].filter(_ => rng.below(gap) == 0))
}

// A long scene, and short ones in which a value often has to give up its row for another.
fn scenes(edit rng: random.Rng) -> List<Scene> {
  var all = [long_scene([1, 2, 3, 10, 500][rng.below(5)], edit rng)].list()
  for _ in 0..10 {
    all.push(shown_model.crowded_scene(4 + rng.below(60), 1 + rng.below(6), edit rng))
  }

  all
}

// Up to 2,000 rows in ties of this size, whose values are in runs, or repeat, or are random.
fn long_scene(tie: Size, edit rng: random.Rng) -> Scene {
  size = 1000 + rng.below(1000)
  (run, labels, noise) = (1 << rng.below(10), 2 + rng.below(4), 1 + rng.below(3))
  team_size = 1 + rng.below(4)
  rows = List.filled_by(size, n => Row {
    score: -(n / tie),
    team: n / team_size + rng.below(2),
    label: (n / run + rng.below(noise)) % labels,
  })

  cap = if rng.below(2) == 0 { none } else { some(Size(1 + rng.below(2))) }
  limit = if rng.below(2) == 0 { none } else { some(Size(size / 2 + rng.below(size / 2))) }
  Scene {
    world: World { rows, cap, offset: rng.below(2) * rng.below(size / 4), limit },
    view: :label,
  }
}

fn is_odd_square(n: Int) -> Bool { n * n % 1009 % 2 == 1 }

test "a long page with the wrong offset gets few marks" {
  set_time_limit(120s)
  (offset, limit, returned_from, most) = each((0, 50_000, 10, 20), (100, 5000, 0, 200))
  rows = numbers_below(100_000)
  query = Projection.of(rows, is_odd_square).order_by(n => n).offset(offset).limit(limit)
  returned = rows[returned_from..returned_from + limit].map(is_odd_square)
  (missing, surplus, misplaced) = count_marks(query.check(returned))
  expect (missing, surplus) == (2, 2)
  expect missing + surplus + misplaced <= most
}

test "where nothing ties, an offset that's out by n gets 2n marks at most" (seed: u32) {
  set_time_limit(120s)
  shift_crowded_pages_by_one(seed)
  shift_pages_by_any_number(seed)
}

fn expect_few_marks(page: Scene, returned: [Int], slip: Int) {
  (missing, surplus, misplaced) = count_marks(page.query().check(returned))
  expect missing + surplus + misplaced <= 2 * slip
}

fn shift_crowded_pages_by_one(seed: u32) {
  var rng = random.new(seed)
  for size in 2..20 {
    crowded = shown_model.crowded_scene(size, 1, edit rng).world
    rows = List.filled_by(size, score => Row { ..crowded.rows[score], score })
    pages = [0, 1].map(slip => {
      Scene { world: World { ..crowded, rows, offset: crowded.offset + slip }, view: :label }
    })

    for at, page in pages {
      expect_few_marks(page, page.shown(pages[1 - at].some_rows(edit rng)), 1)
    }
  }
}

fn shift_pages_by_any_number(seed: u32) {
  var rng = random.new(seed)
  for size in [10 + rng.below(50), 4000 + rng.below(2000)] {
    (run, labels) = (1 + rng.below(3), 2 + rng.below(3))
    shown = List.filled_by(size, _ => rng.below(labels))
    rows =
      List.filled_by(size, n => Row { score: -n, team: rng.below(size), label: shown[n / run] })

    // The first two rows of each team, in order.
    var seen = Map<Int, Int>(), capped = List<Int>()
    for row in rows {
      seen.increment(row.team)
      if seen[row.team] <= 2 { capped.push(row.label) }
    }

    (first, slip) = (rng.below(size / 4), 1 + rng.below(min(size, 4 << rng.below(10))))
    limit = size / 3 + rng.below(size / 2)
    for (offset, used) in [(first, first + slip), (first + slip, first)] {
      page = Scene { world: World { rows, cap: 2, offset, limit }, view: :label }
      expect_few_marks(page, capped[min(used, capped.size)..].first_items(limit), slip)
    }
  }
}
