// The saved arrangements, and the text that they're stored as. Each is read by itself, so that
// damage inside one never costs another.
import json { Json, RawJson }
import ./plan { Plan, Recipe }

pub const working_name = "Working plan"
pub const as_built_name = "As built"
pub const field_name = "In the field"

// An arrangement as it's saved.
pub data NamedRecipe { name: Text, recipe: Recipe }
pub NamedRecipe is Json

// `damaged` keeps each arrangement that can't be read, or that breaks a rule. One that isn't even
// JSON is kept in quotes, so that it can't break the list again.
pub data Shelf { recipes: List<NamedRecipe> = [], damaged: List<RawJson> = [] }
pub Shelf is Json { recipes as "entries" }

// A stored Shelf whose arrangements are still to be read.
data Listing { recipes: List<RawJson>, damaged: List<RawJson> = [] }
Listing is Json { recipes as "entries" }

data Label is Json { name: Text }

// How an arrangement's text begins, and what follows its name. Neither can be part of a name, whose
// quotes are escaped.
const opening = `{"name":`
const after_name = `,"recipe":`

// Returns none if the text is too broken to tell the arrangements apart.
pub fn read(text: Str) -> Shelf? {
  listing = json.try_decode<Listing>(text) else try cut_apart(text)
  sort_out(listing.recipes + listing.damaged)
}

// One stray quote or bracket spoils the JSON of the whole list. Its arrangements can still be told
// apart, so long as it has both its ends and no two have run together.
fn cut_apart(text: Str) -> Listing? {
  inside = try text.strip_prefix(`{"entries":[` + opening)?.strip_suffix("]}")
  (listed, damaged) = inside.cut_text(`],"damaged":[`)
  pieces = listed.split_text("," + opening).list().map(rest => opening + rest)
  has_run_together = pieces.any(piece => piece.split_text(after_name).list().size > 2)
  if has_run_together or not listed.ends_with("}") { return none }

  set_aside = damaged else ""
  Listing {
    recipes: pieces.map(piece => RawJson.read_json(piece) else json.encode_raw(piece)),
    damaged: json.try_decode<List<RawJson>>("[{set_aside}]") else [json.encode_raw(set_aside)],
  }
}

// Returns none for a damaged arrangement. Each is read as a Shelf of its own, since that's the type
// that saved/ keeps a history of.
fn sound_recipe(piece: RawJson) -> NamedRecipe? {
  alone = try json.try_decode<Shelf>(`{"entries":[` + piece.text() + "]}")
  saved = try alone.recipes.first()
  if saved.recipe.plan() is none { none } else { saved }
}

fn sort_out(pieces: [RawJson]) -> Shelf {
  // Whatever state the others are in, a sound arrangement is listed and a damaged one is kept.
  claim every piece in pieces {
    if sound_recipe(piece) is some(saved) {
      any listed in result.recipes { listed.recipe == saved.recipe }
    } else {
      result.damaged.has(piece)
    }
  }

  claim every listed in result.recipes { listed.recipe.plan() is not none }

  Shelf {
    recipes: named_apart(pieces.filter_map(piece => sound_recipe(piece))),
    damaged: pieces.filter(piece => sound_recipe(piece) is none),
  }
}

// Damage can turn one name into another. The later one then gets a number, as in "Route A (2)", so
// that each can still be chosen, replaced or deleted by itself. So does one that was saved as "In
// the field" before there was a log.
fn named_apart(recipes: [NamedRecipe]) -> List<NamedRecipe> {
  claim result.size == recipes.size
  claim every i in 0..recipes.size { result[i].recipe == recipes[i].recipe }
  claim every i in 0..result.size {
    every j in 0..i { result[j].name != result[i].name }
  }

  var named = List<NamedRecipe>()
  for saved in recipes {
    var name = copy saved.name, number = 1
    while name == working_name
        or name == as_built_name
        or name.equals_no_case_ascii(field_name)
        or named.any(other => other.name == name)
        or (number > 1 and recipes.any(other => other.name == name)) {
      number += 1
      name = "{saved.name} ({number})"
    }

    named.push(NamedRecipe { ..saved, name })
  }

  named
}

// The name of a damaged arrangement, if that much can be read.
pub fn name_in(piece: RawJson) -> Text? {
  text = if json.unquote(piece.text()) is some(broken) {
    broken.cut_text(after_name).0 + "}"
  } else {
    piece.json()
  }

  // It can only be replaced under a name that can be saved.
  name = try json.try_decode<Label>(text)?.name
  if name.equals_no_case_ascii(field_name) { "{name} (2)" } else { name }
}

// Whether saving under this name would replace anything, even a damaged arrangement.
pub fn Shelf.has_name(self, name: Str) -> Bool {
  @recipes.any(saved => saved.name == name) or @damaged.any(piece => name_in(piece) == name)
}

// Whether a plan is the same as the network as built, or as one of the arrangements.
pub fn Shelf.keeps(self, working: Plan) -> Bool {
  working.is_same_as(Plan())
    or @recipes.any(saved => saved.recipe.plan() is some(other) and working.is_same_as(other))
}

// Adds an arrangement, in place of any with the same name.
pub fn Shelf.put(edit self, saved: NamedRecipe) {
  claim @recipes.has(saved)
  claim every other in old @recipes { other.name == saved.name or @recipes.has(other) }
  claim every piece in old @damaged { name_in(piece) == saved.name or @damaged.has(piece) }

  @remove(saved.name)
  @damaged.retain(piece => name_in(piece) != saved.name)
  @recipes.push(saved)
}

pub fn Shelf.remove(edit self, name: Str) {
  claim every saved in old @recipes { @recipes.has(saved) == (saved.name != name) }
  claim @damaged == old @damaged

  @recipes.retain(saved => saved.name != name)
}
