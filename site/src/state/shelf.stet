// The saved arrangements, and the one that the working plan is being compared with.
import storage
import widgets/toasts
import ../rules/archive { Entry, Shelf, as_built_name, field_name, working_name }
import ../rules/plan { Plan }
import ./desk
import ./field
import ./notices

const storage_key = "kaldra.shelf"

pub data Arrangement { name: Text, plan: Plan }

live stored = storage.slot(storage_key, Shelf {}, from_text: archive.read)
live damage_watch = notices.watch(:shelf, storage_key)

var rival_name = Text(as_built_name)

// While the list can't be read, the slot holds the last one that could, and saves that again.
live entries: List<Entry> = if @stored.is_unreadable { [] } else { @stored.value.entries }

live saved = @entries.map(entry => Arrangement {
  name: entry.name,
  plan: entry.recipe.plan() else panic("only a sound recipe is read or saved"),
})

live in_field: List<Arrangement> = if field.log.entries.is_empty() {
  []
} else {
  [Arrangement { name: field_name, plan: field.log.arrangement() }]
}

pub live arrangements: List<Arrangement> =
  [Arrangement { name: as_built_name, plan: Plan() }] + @in_field + @saved

pub live rival = @arrangements.first_where(it => it.name == @rival_name) else @arrangements[0]

pub fn is_saved(name: Str) -> Bool { @saved.any(it => it.name == name) }

pub fn is_taken(name: Str) -> Bool { @stored.value.has_name(name) }

// Whether each of these plans could be opened again. This goes by what's really stored, since an
// arrangement is listed even if saving it failed.
pub fn keeps(plans: [Plan]) -> Bool {
  in_storage = archive.read(Storage.get(:local, storage_key) else "") else Shelf {}
  logged = field.in_storage()
  plans.all(it => in_storage.keeps(it) or (logged is some(arranged) and it.is_same_as(arranged)))
}

pub fn is_reserved(name: Str) -> Bool {
  [working_name, as_built_name, field_name].any(reserved => name.equals_no_case_ascii(reserved))
}

pub fn compare_with(name: Str) { @rival_name = name }

// Saves the working plan, in place of any arrangement with the same name.
pub fn save(name: Str) {
  claim after Storage.set(_, _, _) returned false { toasts.show called }

  entry = Entry { name, recipe: desk.working.recipe() }
  @damage_watch.check()
  @stored.change(it => it.put(entry))
  @damage_watch.check()
}

pub fn discard(name: Str) {
  claim after Storage.set(_, _, _) returned false { toasts.show called }

  @damage_watch.check()
  @stored.change(it => it.remove(name))
  @damage_watch.check()
}

// A tab that was frozen may not have heard of another's save.
task read_on_waking {
  loop {
    await Window.wait_for(["visibilitychange"])
    @stored.read_again()
  }
}
