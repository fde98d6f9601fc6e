// Checks three answers to "the top three players, with at most two from each team".
import ties { Query }

data Player { name: Text, team: Text, score: Int }

const ann = Player { name: "Ann", team: "red", score: 9 }
const bob = Player { name: "Bob", team: "red", score: 7 }
const cy = Player { name: "Cy", team: "red", score: 7 }
const dee = Player { name: "Dee", team: "blue", score: 7 }
const eve = Player { name: "Eve", team: "blue", score: 4 }

fn main() {
  query = Query.of([ann, bob, cy, dee, eve])
    .order_by(player => player.score, :descending)
    .cap_per_group(2, player => player.team)
    .limit(3)

  for standing in query.standings() {
    var line = "{standing.row.name} is {standing.role()}"
    if standing.places is some(places) { line.add(", at {places}") }
    Console.print(line)
  }

  for returned in [[ann, dee, cy], [ann, bob, cy], [dee, ann, eve]] {
    Console.print("\n{returned.map(player => player.name).join(", ")}")
    Console.print(query.check(returned).describe(player => player.name))
  }
}
