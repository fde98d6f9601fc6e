import random
import ties { PlaceSet, Report }
import ./counting_model { Limits }
import ./helpers { check_marks, reported_distance }
import ./model { distance }
import ./shown_model { Scene }

test "every report on shown values is true, in any small world" {
  set_time_limit(120s)
  candidates = model.all_lists([0, 1], 3)
  for scene in shown_model.small_scenes() { check_reports(scene, candidates) }
}

test "every report on shown values is true, in larger worlds" (seed: u32) {
  set_time_limit(120s)
  var rng = random.new(seed)
  for scene in shown_model.random_scenes(edit rng) {
    values = scene.values()
    noise = List.filled_by(rng.below(8), _ => values[rng.below(values.size)])
    check_reports(scene, [noise, scene.damaged_answer(edit rng)])
  }
}

test "among hundreds of rows, look-alikes of one rank and group count as duplicates" (seed: u32) {
  set_time_limit(120s)
  var rng = random.new(seed)
  world = counting_model.large_world(edit rng)
  scene = Scene { world, view: :whole }
  var shuffled = copy world.rows
  rng.shuffle(edit shuffled)
  for returned in [shuffled, world.damage(scene.some_rows(edit rng), edit rng)] {
    expect reported_distance(scene.query().check(scene.shown(returned)))
      == Limits(world).least_distance(returned)
  }
}

fn check_reports(scene: Scene, candidates: [List<Int>]) {
  (query, legal) = (scene.query(), scene.legal_answers())
  for returned in candidates {
    report = query.check(returned)
    expect report.is_legal == legal.has(returned) and legal.has(report.nearest)

    least = legal.map(answer => distance(returned, answer)).min() else panic("some answer is legal")
    expect reported_distance(report).0 == least.0
    expect reported_distance(report) == least or scene.look_alikes_differ()

    // If only dropping values, or only adding them, gives a legal answer, none is misplaced.
    if least == ((returned.size - report.nearest.size).abs(), 0) {
      expect report.misplaced.is_empty()
    }

    check_marks(returned, report)
    check_notes(scene, legal, report)
  }
}

fn check_notes(scene: Scene, legal: [List<Int>], report: Report<Int, PlaceSet>) {
  for it in report.misplaced {
    for at in 0..=scene.world.rows.size {
      expect it.places.has(at) == legal.any(answer => answer.get(at) == it.row)
    }
  }

  for it in report.missing {
    if it.is_required {
      expect legal.all(answer => answer.has(it.row))
    } else {
      expect scene.values().any(other => {
        var exchanged = copy report.nearest
        exchanged[it.nearest_at] = other
        other != it.row and legal.has(exchanged)
      })
    }
  }

  // One choice of rows for the nearest answer has to explain every surplus value.
  expect report.surplus.is_empty() or scene.world.legal_answers().any(rows => {
    scene.shown(rows) == report.nearest
      and report.surplus.all(it => scene.reason_for(rows, it.row) == it.reason)
  })
}
