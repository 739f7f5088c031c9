// The saved arrangements, and the one that the working plan is being compared with.
import json
import storage
import ../rules/archive { Entry, Shelf, as_built_name, field_name, working_name }
import ../rules/damage
import ../rules/plan { Plan }
import ./desk
import ./field
import ./notices
import ./store

const storage_key = "kaldra.shelf"

pub data Arrangement { name: Text, plan: Plan }

live stored =
  storage.slot(storage_key, Shelf {}, from_text: archive.read, on.outside_change: catch_up())

live damage_watch = notices.watch(:shelf, storage_key)

var rival_name = Text(as_built_name)

// A list that couldn't be stored, and the stored one that it was made from.
data Unsaved { ours: Shelf, former: Shelf }

var unsaved: Unsaved? = none
pub live has_unsaved = @unsaved is not none
live newest = @unsaved?.ours else @stored.value

// While the list can't be read, the slot holds the last one that could, and saves that again.
live entries: List<Entry> = if @stored.is_unreadable { [] } else { @newest.entries }

live saved = @entries.map(entry => Arrangement {
  name: entry.name,
  plan: entry.recipe.plan() else panic("only a sound recipe is read or saved"),
})

live in_field: List<Arrangement> = if field.log.entries.is_empty() {
  []
} else {
  [Arrangement { name: field_name, plan: field.log.arrangement() }]
}

pub live arrangements: List<Arrangement> =
  [Arrangement { name: as_built_name, plan: Plan() }] + @in_field + @saved

pub live rival = @arrangements.first_where(it => it.name == @rival_name) else @arrangements[0]

pub fn is_saved(name: Str) -> Bool { @saved.any(it => it.name == name) }

pub fn is_taken(name: Str) -> Bool { @newest.has_name(name) }

// Whether each of these plans could be opened again. This goes by what's really stored, since an
// arrangement is listed even if saving it failed.
pub fn keeps(plans: [Plan]) -> Bool {
  in_storage = archive.read(Storage.get(:local, storage_key) else "") else Shelf {}
  logged = field.in_storage()
  plans.all(it => in_storage.keeps(it) or (logged is some(arranged) and it.is_same_as(arranged)))
}

pub fn is_reserved(name: Str) -> Bool {
  [working_name, as_built_name, field_name].any(reserved => name.equals_no_case_ascii(reserved))
}

pub fn compare_with(name: Str) { @rival_name = name }

// Saves the working plan, in place of any arrangement with the same name.
pub fn save(name: Str) {
  @stored.read_again()
  var next = copy @newest
  next.put(Entry { name, recipe: desk.working.recipe() })
  write(next)
}

pub fn discard(name: Str) {
  @stored.read_again()
  var next = copy @newest
  next.remove(name)
  write(next)
}

// A save sets damaged text aside, so that's reported first, and then forgotten.
fn write(changed: Shelf) {
  @damage_watch.check()
  if store.write(:shelf, storage_key, json.encode(changed), @stored.is_unreadable) {
    @unsaved = none
    @stored.read_again()
  } else {
    @unsaved = Unsaved { ours: changed, former: @stored.value }
  }

  @damage_watch.check()
}

// Takes up a list that another tab has stored. Saving ours into it unasked could race with a third
// tab that did the same, so what wasn't stored is given up, by name.
fn catch_up() {
  draft = @unsaved else return

  // Storage that's been cleared has no work to make way for.
  theirs = @stored.found else return
  if theirs == draft.former { return }
  if damage.lost_arrangements(draft.former, draft.ours, theirs) is some(words) {
    notices.report_loss(words)
  }

  @unsaved = none
}

// A tab that was frozen may not have heard of another's save.
task read_on_waking {
  loop {
    await Window.wait_for(["visibilitychange"])
    @stored.read_again()
  }
}
