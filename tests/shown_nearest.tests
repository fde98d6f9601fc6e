import random
import ties { PlaceSet, Report }
import ./counting_model { Limits }
import ./helpers { check_marks, reported_distance, without }
import ./model { Row, World, distance }
import ./shown_model { Scene, View }

test "every report on shown values is true, in any small world" {
  set_time_limit(120s)
  candidates = model.all_lists([0, 1], 3)
  for scene in shown_model.small_scenes() { check_reports(scene, candidates) }
}

test "every report on shown values is true, in larger worlds" (seed: u32) {
  set_time_limit(120s)
  var rng = random.new(seed)
  for scene in shown_model.random_scenes(edit rng) {
    values = scene.values()
    noise = List.filled_by(rng.below(8), _ => values[rng.below(values.size)])
    check_reports(scene, [noise, scene.damaged_answer(edit rng)])
  }
}

test "a legal answer with one value dropped or added gets one mark" (seed: u32) {
  set_time_limit(120s)
  var rng = random.new(seed)
  large = Scene { world: counting_model.large_world(edit rng), view: View.all[rng.below(4)] }
  crowded = shown_model.crowded_scene(10 + rng.below(90), 1 + rng.below(8), edit rng)
  for scene in shown_model.random_scenes(edit rng) + [large, crowded] {
    (query, values) = (scene.query(), scene.values())
    legal = scene.shown(scene.some_rows(edit rng))
    expect query.accepts(legal)

    var added = copy legal
    added.insert(rng.below(legal.size + 1), values[rng.below(values.size)])
    expect reported_distance(query.check(added)) == (1, 0)
    if legal.is_empty() { continue }
    expect reported_distance(query.check(without(legal, [rng.below(legal.size)]))) == (1, 0)
  }
}

test "in a few crowded ties, any value that's added at any place gets one mark" (seed: u32) {
  set_time_limit(120s)
  var rng = random.new(seed)
  scene = shown_model.crowded_scene(8 + rng.below(16), 2 + rng.below(2), edit rng)
  (query, legal) = (scene.query(), scene.shown(scene.some_rows(edit rng)))
  for at in 0..=legal.size {
    for value in scene.values() {
      var added = copy legal
      added.insert(at, value)
      expect reported_distance(query.check(added)) == (1, 0)
    }
  }
}

test "where nothing ties, an offset that's out by one gets two marks at most" (seed: u32) {
  var rng = random.new(seed)
  for size in 2..20 {
    crowded = shown_model.crowded_scene(size, 1, edit rng).world
    rows = List.filled_by(size, score => Row { ..crowded.rows[score], score })
    pages = [0, 1].map(slip => {
      Scene { world: World { ..crowded, rows, offset: crowded.offset + slip }, view: :label }
    })

    for at, page in pages {
      returned = page.shown(pages[1 - at].some_rows(edit rng))
      (unmatched, misplaced) = reported_distance(page.query().check(returned))
      expect unmatched + misplaced <= 2
    }
  }
}

test "among hundreds of rows, look-alikes of one rank and group count as duplicates" (seed: u32) {
  set_time_limit(120s)
  var rng = random.new(seed)
  world = counting_model.large_world(edit rng)
  scene = Scene { world, view: :whole }
  var shuffled = copy world.rows
  rng.shuffle(edit shuffled)
  for returned in [shuffled, world.damage(scene.some_rows(edit rng), edit rng)] {
    expect reported_distance(scene.query().check(scene.shown(returned)))
      == Limits(world).least_distance(returned)
  }
}

fn check_reports(scene: Scene, candidates: [List<Int>]) {
  (query, legal) = (scene.query(), scene.legal_answers())
  for returned in candidates {
    report = query.check(returned)
    expect report.is_legal == legal.has(returned) and legal.has(report.nearest)

    least = legal.map(answer => distance(returned, answer)).min() else panic("some answer is legal")
    expect reported_distance(report).0 == least.0
    expect reported_distance(report) == least or scene.look_alikes_differ()

    // If only dropping values, or only adding them, gives a legal answer, none is misplaced.
    if least == ((returned.size - report.nearest.size).abs(), 0) {
      expect report.misplaced.is_empty()
    }

    check_marks(returned, report)
    check_notes(scene, legal, report)
  }
}

fn check_notes(scene: Scene, legal: [List<Int>], report: Report<Int, PlaceSet>) {
  for it in report.misplaced {
    for at in 0..=scene.world.rows.size {
      expect it.places.has(at) == legal.any(answer => answer.get(at) == it.row)
    }
  }

  for it in report.missing {
    if it.is_required {
      expect legal.all(answer => answer.has(it.row))
    } else {
      expect scene.values().any(other => {
        var exchanged = copy report.nearest
        exchanged[it.nearest_at] = other
        other != it.row and legal.has(exchanged)
      })
    }
  }

  // One choice of rows for the nearest answer has to explain every surplus value.
  expect report.surplus.is_empty() or scene.world.legal_answers().any(rows => {
    scene.shown(rows) == report.nearest
      and report.surplus.all(it => scene.reason_for(rows, it.row) == it.reason)
  })
}
