// The work that the page has to leave out or give up, and what its notice says.
import ./archive
import ./field_log
import ./plan

// The texts that the page keeps in the browser.
pub type Stored = plan | shelf | log

pub type Work = working_plan | whole_list | arrangement(name: Text?) | field_log

// `text` is what couldn't be read, which tells new damage from what's been reported.
pub data Damage { work: Work, text: Text }

pub fn find(stored: Stored, text: Str) -> List<Damage> {
  match stored {
    :plan => in_plan(text)
    :shelf => in_shelf(text)
    :log => in_log(text)
  }
}

fn in_plan(text: Str) -> List<Damage> {
  if plan.read_recipe(text) is none { [Damage { work: :working_plan, text }] } else { [] }
}

fn in_shelf(text: Str) -> List<Damage> {
  shelf = archive.read(text) else return [Damage { work: :whole_list, text }]
  shelf.damaged.map(piece => Damage {
    work: :arrangement(name: archive.name_in(piece)),
    text: piece.json(),
  })
}

fn in_log(text: Str) -> List<Damage> {
  if field_log.read_record(text) is none { [Damage { work: :field_log, text }] } else { [] }
}

// A page that's loading has no plan or log of its own to keep.
pub fn notice(work: Work, is_loading: Bool) -> Text {
  shown = if is_loading { "the network as built" } else { "the plan that this tab already had" }
  match work {
    :working_plan => "The saved working plan couldn't be read, so {shown} is shown instead."
    :whole_list =>
      "The whole list of saved arrangements couldn't be read, so none of them is listed."
    :arrangement(some(name)) => "The arrangement “{name}” couldn't be read, so it's left out."
    :arrangement(none) => "An arrangement couldn't be read, and nor could its name. It's left out."
    :field_log if is_loading =>
      "The field log couldn't be read, so procedures start from the network as built."
    :field_log =>
      "The saved field log couldn't be read, so this tab keeps the log that it already had."
  }
}

pub const lost_plan =
  "The working plan was changed in another tab, so this tab's unsaved changes to it are gone."
