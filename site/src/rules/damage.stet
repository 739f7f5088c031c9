// What the page has to leave out of a stored text or give up unsaved, and what its notice says.
import ./archive { Shelf }
import ./field_log
import ./plan

// The part of what's stored that can't be read.
pub type Unread = working_plan | whole_list | arrangement(name: Text?) | field_log

// `text` is what couldn't be read, which tells new damage from what's been reported.
pub data Damage { unread: Unread, text: Text }

// A damaged arrangement leaves the rest of its list readable.
pub fn Damage.spoils_whole_text(self) -> Bool { @unread is not :arrangement(_) }

pub fn in_plan(text: Str) -> List<Damage> {
  if plan.read_recipe(text) is none { [Damage { unread: :working_plan, text }] } else { [] }
}

pub fn in_shelf(text: Str) -> List<Damage> {
  shelf = archive.read(text) else return [Damage { unread: :whole_list, text }]
  shelf.damaged.map(piece => Damage {
    unread: :arrangement(name: archive.name_in(piece)),
    text: piece.json(),
  })
}

pub fn in_log(text: Str) -> List<Damage> {
  if field_log.read_record(text) is none { [Damage { unread: :field_log, text }] } else { [] }
}

// A page that's loading has no plan or log of its own to keep.
pub fn notice(unread: Unread, is_loading: Bool) -> Text {
  shown = if is_loading { "the network as built" } else { "the plan that this tab already had" }
  match unread {
    :working_plan => "The saved working plan couldn't be read, so {shown} is shown instead."
    :whole_list =>
      "The whole list of saved arrangements couldn't be read, so none of them is listed."
    :arrangement(some(name)) => "The arrangement “{name}” couldn't be read, so it's left out."
    :arrangement(none) => "An arrangement couldn't be read, and nor could its name. It's left out."
    :field_log if is_loading =>
      "The field log couldn't be read, so procedures start from the network as built."
    :field_log =>
      "The saved field log couldn't be read, so this tab keeps the log that it already had."
  }
}

pub const lost_plan =
  "The working plan was changed in another tab, so this tab's unsaved changes to it are gone."

// Says what a tab's unsaved list had, now that another tab has stored its own. `former` is the
// stored list that they both came after.
pub fn lost_arrangements(former: Shelf, ours: Shelf, theirs: Shelf) -> Text? {
  lost = ours.recipes.filter(it => not former.recipes.has(it) and not theirs.recipes.has(it))
  back = former.recipes.filter(it => not ours.has_name(it.name) and theirs.has_name(it.name))
  losses = lost.map(it => "This tab's “{it.name}” was never stored, and is lost.")
    + back.map(it => "“{it.name}” wasn't deleted.")
  if losses.is_empty() { return none }
  "The arrangements were changed in another tab. {losses.join(" ")}"
}
