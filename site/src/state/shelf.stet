// The saved arrangements, and the one that the working plan is being compared with.
import storage
import ../rules/archive { Entry, Shelf }
import ../rules/plan { Plan }
import ./desk

pub const working_name = "Working plan"
pub const as_built_name = "As built"

pub data Arrangement { name: Text, plan: Plan }

live stored = storage.slot("kaldra.shelf", Shelf {}, from_text: archive.read)
var rival_name = Text(as_built_name)

live saved = @stored.value.entries.filter_map(entry => {
  some(Arrangement { name: entry.name, plan: try entry.recipe.plan() })
})

pub live arrangements: List<Arrangement> =
  [Arrangement { name: as_built_name, plan: Plan() }] + @saved

pub live rival = @arrangements.first_where(it => it.name == @rival_name) else @arrangements[0]

pub fn is_saved(name: Str) -> Bool { @saved.any(it => it.name == name) }

// Whether saving under this name would replace anything, even an entry that's being ignored.
pub fn is_taken(name: Str) -> Bool { @stored.value.entries.any(entry => entry.name == name) }

pub fn is_reserved(name: Str) -> Bool {
  name.equals_no_case_ascii(working_name) or name.equals_no_case_ascii(as_built_name)
}

pub fn compare_with(name: Str) { @rival_name = name }

// Saves the working plan, in place of any arrangement with the same name.
pub fn save(name: Str) {
  entry = Entry { name, recipe: desk.working.recipe() }
  @stored.change(it => {
    it.entries.retain(other => other.name != entry.name)
    it.entries.push(entry)
  })
}

pub fn discard(name: Str) {
  @stored.change(it => it.entries.retain(entry => entry.name != name))
}

// A tab that was frozen may not have heard of another's save.
task read_on_waking {
  loop {
    await Window.wait_for(["visibilitychange"])
    @stored.read_again()
  }
}
