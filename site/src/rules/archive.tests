import ./helpers { plan_after }

fn named(name: Str, moves: Str) -> NamedRecipe {
  NamedRecipe { name, recipe: plan_after(moves).recipe() }
}

const east = named("East route", "raven>cinder")
const west = named("West route", "tor>beacon")

// Its name has all that could be mistaken for the edge of an arrangement.
const odd = named(`]}},{"name":"x","recipe":`, "s8>beacon")

fn list_of(pieces: [Text], ending: Str = "]}") -> Text {
  `{"entries":[` + pieces.join(",") + ending
}

test "a slip anywhere inside one arrangement leaves the others as they were" {
  set_time_limit(120s)
  saved = [east, odd, west]
  (spoiled, slip) = (each(0..3), each("", "x", "7", `"`, `\`, ",", "\{", "}", "]"))
  whole = json.encode(saved[spoiled])

  // Earlier pages wrote the first of these.
  ending = each("]}", `],"damaged":[]}`, `],"damaged":[{"name":"Old"},"\"name"]}`)
  for at in 0..whole.size {
    var pieces = saved.map(it => json.encode(it))
    pieces[spoiled] = whole[..at] + slip + whole[at + 1..]
    shelf = read(list_of(pieces, ending: ending)) else {
      // Only the punctuation at its edges is needed to tell it from the others.
      expect at < `{"name":`.size or at == whole.size - 1
      expect json.RawJson.read_json(pieces[spoiled]) is none
      continue
    }

    for i, other in saved { expect i == spoiled or shelf.recipes.has(other) }
  }
}

const sound = list_of([east, west].map(it => json.encode(it)))

test "a list that an earlier page saved is read as it is" {
  saved = `{"entries":[{"name":"As  built","recipe":{"work":[{"site":"raven","parent":"cinder"}],`
    + `"order":["observatory","rime","mill","beacon","s8","g6","tor","horn","t6","g1","s1","s2",`
    + `"t1","s3","s4","t2","t3","g2","s6","g5","goat","t4","g4","cinder","s5","g3","s7","t5",`
    + `"raven"]}}]}`
  shelf = Shelf { recipes: [NamedRecipe { ..east, name: "As  built" }] }
  expect read(saved) == shelf
  expect read(`{"entries":[]}`) == Shelf {}
}

test "a list that's cut short, mislabeled or run together isn't guessed at" {
  whole = each(sound, json.encode(Shelf { recipes: [east, west] }))
  for size in 0..whole.size { expect read(whole[..size]) is none }
  for text in [sound.replace("entries", "entriez"), sound.replace(`},{"name"`, `}"name"`), "\{}"] {
    expect read(text) is none
  }
}

test "damaged text outlasts saving and deleting others, and is named if it can be" {
  (from, to, name) = each(
    (`"parent":"beacon"`, `"parent":"beacom"`, some("West route")),
    (`"parent":"beacon"`, `"parent":"goat"`, some("West route")),
    (`"parent":"beacon"`, `"parent":beacon"`, some("West route")),
    (`"name":"West`, `"nane":"West`, none),
    (`West route"`, `West route`, none),
  )

  text = json.encode(west).replace(from, to)
  piece = RawJson.read_json(text) else json.encode_raw(text)
  var shelf = read(sound.replace(from, to)) else panic("the list can be read")
  expect shelf == Shelf { recipes: [east], damaged: [piece] } and name_in(piece) == name
  shelf.put(odd)
  shelf.remove("East route")
  expect read(json.encode(shelf)) == Shelf { recipes: [odd], damaged: [piece] }

  expect shelf.has_name("West route") == (name is not none)
  shelf.put(west)
  expect shelf.damaged.is_empty() == (name is not none)
}

test "arrangements that have come to share a name are all listed, under names of their own" {
  names = ["A", "A", "A (2)", "As built", "Working plan", "A"]
  shelf = read(list_of(names.map(name => json.encode(NamedRecipe { ..east, name })))) else Shelf {}
  expect shelf.recipes.map(it => it.name).join(", ")
    == "A, A (3), A (2), As built (2), Working plan (2), A (4)"
}

test "a stray quote in an arrangement that's already damaged costs no sound one" {
  text = list_of([json.encode(east)], ending: `],"damaged":[{"name":"West route","recipe":7"}]}`)
  shelf = read(text) else panic("the list can be read")
  expect shelf.recipes == [east] and shelf.damaged.map(it => name_in(it)) == [some("West route")]
}

test "an arrangement that was saved under the field's name gets a number, even if it's damaged" {
  names = ["In the field", "in the field", "In the fields"]
  text = list_of(names.map(name => json.encode(NamedRecipe { ..east, name })))
  listed: List<Text> = ["In the field (2)", "in the field (2)", "In the fields"]
  expect read(text) == Shelf { recipes: listed.map(name => NamedRecipe { ..east, name }) }

  var shelf = read(text.replace("cinder\"}", "mill\"}")) else panic("the list can be read")
  expect shelf.damaged.filter_map(piece => name_in(piece)) == listed
  shelf.put(NamedRecipe { ..west, name: "In the field (2)" })
  expect shelf.damaged.size == 2
}
