// The saved arrangements, and the one that the working plan is being compared with.
import json
import storage
import ../rules/archive { NamedRecipe, Shelf, as_built_name, field_name, working_name }
import ../rules/damage
import ../rules/plan { Plan }
import ./desk
import ./field
import ./notices
import ./store

pub data Arrangement { name: Text, plan: Plan }

// This slot has a handler, since an unsaved list has to give way to any other that it takes up.
live slot =
  storage.slot(store.shelf_key, Shelf {}, from_text: archive.read, on.outside_change: give_way())

// An arrangement is listed even when storage is full, so that planning can go on.
live keeper = store.keeper(:shelf, :warn)
live wakes = store.waking(on.wake: @slot.read_again())

var rival_name = Text(as_built_name)

// A list that couldn't be stored, and the stored one that it was made from.
data Unsaved { ours: Shelf, former: Shelf }

var unsaved: Unsaved? = none
pub live has_unsaved = @unsaved is not none
live newest = @unsaved?.ours else @slot.value

// While the list can't be read, none is shown. The slot still has the last one that could be, and
// the next Save or Delete starts from that.
live recipes: List<NamedRecipe> = if @slot.is_unreadable { [] } else { @newest.recipes }

live saved = @recipes.map(named => Arrangement {
  name: named.name,
  plan: named.recipe.plan() else panic("only a sound recipe is read or saved"),
})

live in_field: List<Arrangement> = if field.log.entries.is_empty() {
  []
} else {
  [Arrangement { name: field_name, plan: field.log.arrangement() }]
}

pub live arrangements: List<Arrangement> =
  [Arrangement { name: as_built_name, plan: Plan() }] + @in_field + @saved

pub live rival = @arrangements.first_where(it => it.name == @rival_name) else @arrangements[0]

pub fn is_saved(name: Str) -> Bool { @saved.any(it => it.name == name) }

pub fn is_taken(name: Str) -> Bool { @newest.has_name(name) }

// Whether each of these plans could be opened again. This goes by what's really stored, since an
// arrangement is listed even if saving it failed.
pub fn keeps(plans: [Plan]) -> Bool {
  in_storage = archive.read(store.read(:shelf) else "") else Shelf {}
  logged = field.in_storage()
  plans.all(it => in_storage.keeps(it) or (logged is some(arranged) and it.is_same_as(arranged)))
}

pub fn is_reserved(name: Str) -> Bool {
  [working_name, as_built_name, field_name].any(reserved => name.equals_no_case_ascii(reserved))
}

pub fn compare_with(name: Str) { @rival_name = name }

// Saves the working plan, in place of any arrangement with the same name.
pub fn save(name: Str) {
  @slot.read_again()
  var next = copy @newest
  next.put(NamedRecipe { name, recipe: desk.working.recipe() })
  write(next)
}

pub fn discard(name: Str) {
  @slot.read_again()
  var next = copy @newest
  next.remove(name)
  write(next)
}

fn write(changed: Shelf) {
  if @keeper.save(json.encode(changed)) {
    @unsaved = none
    @slot.read_again()
  } else {
    @unsaved = Unsaved { ours: changed, former: @slot.value }
  }
}

// Gives up an unsaved list once another tab has stored its own, and names what's lost. Merging the
// two unasked could race with a third tab that did the same.
fn give_way() {
  draft = @unsaved else return

  // Storage that's been cleared has no work to make way for.
  theirs = @slot.found else return
  if theirs == draft.former { return }
  if damage.lost_arrangements(draft.former, draft.ours, theirs) is some(words) {
    notices.report_loss(words)
  }

  @unsaved = none
}
