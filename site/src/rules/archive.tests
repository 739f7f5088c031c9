import ./moves { Move }
import ./plan { Plan }

fn entry(name: Str, moves: [Move]) -> Entry {
  var arranged = Plan()
  for move in moves {
    arranged.move(move) catch _ { panic("the move is allowed") }
  }

  Entry { name, recipe: arranged.recipe() }
}

const east = entry("East route", [Move { site: :raven, parent: :cinder }])
const west = entry("West route", [Move { site: :tor, parent: :beacon }])

// Its name has all that could be mistaken for the edge of an arrangement.
const odd = entry(`]}},{"name":"x","recipe":`, [Move { site: :s8, parent: :beacon }])

fn list_of(pieces: [Text]) -> Text { `{"entries":[` + pieces.join(",") + "]}" }

test "a slip anywhere inside one arrangement leaves the others as they were" {
  set_time_limit(120s)
  saved = [east, odd, west]
  (spoiled, slip) = (each(0..3), each("", "x", "7", `"`, `\`, ",", "\{", "}", "]"))
  whole = json.encode(saved[spoiled])
  for at in 0..whole.size {
    var pieces = saved.map(it => json.encode(it))
    pieces[spoiled] = whole[..at] + slip + whole[at + 1..]
    shelf = read(list_of(pieces)) else {
      // Only the punctuation at its edges is needed to tell it from the others.
      expect at < `{"name":`.size or at == whole.size - 1
      expect json.RawJson.read_json(pieces[spoiled]) is none
      continue
    }

    for i, other in saved { expect i == spoiled or shelf.entries.has(other) }
  }
}
