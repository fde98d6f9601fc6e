// The slow model for queries that return only some columns: take each legal answer in whole rows,
// and see what it shows. It also has the rows of the examples.
import random
import ties { Projection, Reason }
import ./model { Row, World, copies }

// What each row shows. A whole row's look-alikes are just its duplicates.
pub type View = label | team | score | parity | nothing | whole

pub fn View.show(self, row: Row) -> Int {
  match self {
    :label => row.label
    :team => row.team
    :score => row.score
    :parity => (row.score + row.team + row.label) % 2
    :nothing => 0
    :whole => ((row.score * 1000 + row.team) * 1000 + row.label) * 10 + (row.age else 5) + 1
  }
}

// No row shows this.
pub const stranger = -1

pub data Scene { world: World, view: View }

pub fn Scene.shown(self, rows: [Row]) -> List<Int> { rows.map(row => @view.show(row)) }

pub fn Scene.legal_answers(self) -> List<List<Int>> {
  Set.of(@world.legal_answers().map(answer => @shown(answer))).keys()
}

// Each value that a row shows, and one that none does.
pub fn Scene.values(self) -> List<Int> { Set.of(@shown(@world.rows) + [stranger]).keys() }

// The limit is given first and the offset last, since the order of the calls shouldn't matter.
pub fn Scene.query(self) -> Projection<Row, Int> {
  var query = Projection.of(@world.rows, row => @view.show(row))
  if @world.limit is some(limit) { query = query.limit(limit) }
  if @world.cap is some(cap) {
    query = query.cap_per_group(cap, row => @world.group_of(row))
  }

  for key in @world.keys {
    query = if key.column == :score {
      query.order_by(row => row.score, key.direction)
    } else {
      query.order_by_optional(row => row.get(key.column), key.nulls, key.direction)
    }
  }

  query.offset(@world.offset)
}

// Whether some look-alikes differ in rank, or in a group that's capped.
pub fn Scene.look_alikes_differ(self) -> Bool {
  @world.rows.any(a => @world.rows.any(b => {
    @view.show(a) == @view.show(b)
      and (not @world.is_tied(a, b)
        or (@world.cap is not none and @world.group_of(a) != @world.group_of(b)))
  }))
}

// Why a value is surplus, if the nearest answer has these rows.
pub fn Scene.reason_for(self, answer: [Row], value: Int) -> Reason? {
  look_alikes = @world.rows.filter(row => @view.show(row) == value)
  left_out = look_alikes.filter(row => copies(answer, row) < copies(look_alikes, row))
  if look_alikes.is_empty() { return :not_qualifying }
  if left_out.is_empty() { return :extra_copy }

  reasons = left_out.filter_map(row => @world.reason_for([], answer, row))
  copy Reason.all.first_where(reason => reasons.has(reason))
}

// A legal answer, with up to five slips in it.
pub fn Scene.damaged_answer(self, edit rng: random.Rng) -> List<Int> {
  @shown(@world.damage(@some_rows(edit rng), edit rng))
}

// The rows of a legal answer.
pub fn Scene.some_rows(self, edit rng: random.Rng) -> List<Row> {
  var rows = copy @world.rows
  rng.shuffle(edit rows)
  @world.run(@world.sorted(rows))
}

pub fn small_scenes() -> List<Scene> {
  model.small_worlds()
    .flat_map(world => [View.label, View.parity].map(view => Scene { world, view }))
}

// Half have any query and any view. The others are crowded.
pub fn random_scenes(edit rng: random.Rng) -> List<Scene> {
  var scenes = List<Scene>()
  for world in model.random_worlds(edit rng).first_items(20) {
    scenes.push(Scene { world, view: View.all[rng.below(View.all.size)] })
    scenes.push(crowded_scene(3 + rng.below(4), 1 + rng.below(3), edit rng))
  }

  scenes
}

// Small capped groups share a few labels, so it matters which look-alike accounts for each value.
pub fn crowded_scene(size: Size, scores: Size, edit rng: random.Rng) -> Scene {
  (teams, labels) = (2 + size / 3, 2 + rng.below(2 + size / 3))
  rows = List.filled_by(size, _ => {
    Row { score: rng.below(scores), team: rng.below(teams), label: rng.below(labels) }
  })

  limit = if rng.below(2) == 0 { none } else { some(Size(1 + rng.below(size))) }
  offset = rng.below(2) * rng.below(2 + size / 8)
  Scene { world: World { rows, cap: 1 + rng.below(2), offset, limit }, view: :label }
}

pub data Person { name: Text, score: Int, group: Int }

// Rows such as "a9 b8 | c7", where a bar starts the next group. They're sorted by descending score,
// and show their names.
pub fn names(rows: Str) -> Projection<Person, Text> { names_of(people(rows)) }

pub fn names_of(rows: [Person]) -> Projection<Person, Text> {
  Projection.of(rows, row => row.name).order_by(row => row.score, :descending)
}

pub fn people(rows: Str) -> List<Person> {
  var found = List<Person>()
  for group, members in rows.split('|').list() {
    for word in members.words() {
      score = word[1..].to_int() else panic("a row is a letter and a number")
      found.push(Person { name: word[..1], score, group })
    }
  }

  found
}
