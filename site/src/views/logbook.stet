// The log of the work that's been done in the field.
import fields
import extra/data_table { column }
import widgets/dialog
import ../rules/field_log { Log }
import ../rules/moves { Move }
import ../rules/sites { Hub, Site }
import ../rules/wording
import ../state/field

data Line { number: Int, site: Text, from: Text, to: Text, date: Text }
Line is fields.Fields

// Take back removes the last entry. It only differs from that entry's Remove in what it asks.
type Button = take_back | remove

data Question { title: Text, detail: Text, accept: Text }

fn question(log: Log, index: Size, button: Button) -> Question {
  entry = log.entries[index]
  (site, parent) = (entry.move.site.title(), entry.move.parent.title())
  match button {
    :take_back => {
      former = log.networks[index].parent(entry.move.site).title()
      Question {
        title: "Take back entry {index + 1}?",
        detail: "The log will then say that {site} points at {former}, and not at {parent}.",
        accept: "Take it back",
      }
    }
    :remove => Question {
      title: "Remove entry {index + 1}?",
      detail: "The log will no longer say that {site} was turned to {parent} on {entry.date}. This can't be undone.",
      accept: "Remove it",
    }
  }
}

action ask_to_remove(seen: Log, index: Size, button: Button) {
  skip if running

  if not field.can_remove(seen, index) { return }
  if await is_willing_to_remove(seen, index, button) { field.remove(seen, index) }
}

fn is_willing_to_remove(log: Log, index: Size, button: Button) -> Bool {
  claim if result { dialog.confirm returned true }

  asked = question(log, index, button)
  await dialog.confirm(
    asked.title,
    detail: asked.detail,
    accept: asked.accept,
    is_destructive: true,
  )
}

pub view Logbook(log: Log) {
  <section class="logbook on-screen" aria-label="Field log" tabindex="-1">
    <header>
      <h2>"Field log"</h2>
      if not log.entries.is_empty() {
        <button class="small" on.click={ask_to_remove(log, log.entries.size - 1, :take_back)}>
          "Take back"
        </button>
      }
    </header>
    <OtherWork/>
    if log.entries.is_empty() {
      <p class="hint">"No work has been logged, so the network in the field is as it was built."</p>
    } else {
      <Entries log={log}/>
    }
  </section>
}

// The newest come first, so that they're never on a later page.
view Entries(log: Log) {
  live columns = [
    column("number", "No.", numeric: true),
    column("site", "Site", sortable: false),
    column("from", "From", sortable: false),
    column("to", "To", sortable: false),
    column("date", "Date", sortable: false, cell_class: "date"),
  ]
  live lines = List.filled_by(log.entries.size, i => {
    entry = log.entries[i]
    Line {
      number: i + 1,
      site: wording.subject(entry.move.site),
      from: log.networks[i].parent(entry.move.site).label,
      to: entry.move.parent.label,
      date: "{entry.date}",
    }
  })

  live table = data_table.table(@lines, line => "{line.number}", @columns, default_sort: "-number")

  <data_table.Table table={@table} label="Entries" class="ledger entries" cards={false}>
    view cell(line, column_name) {
      {@table.cell_text(line, column_name)}
      // A phone has no room for a sixth column.
      if column_name == "date" {
        <button
          class="small remove"
          aria-label="Remove entry {line.number}"
          on.click={ask_to_remove(log, line.number - 1, :remove)}
        >
          "Remove"
        </button>
      }
    }
  </data_table.Table>
  if @table.page_count > 1 { <data_table.Footer table={@table}/> }
}

view OtherWork() {
  var site: Site? = none
  var parent: Site? = none
  live move: Move? = if @site is some(site)
      and @parent is some(chosen)
      and Hub.of(chosen) is some(parent) {
    Move { site, parent }
  } else {
    none
  }

  <form on.submit={if @move is some(move) and field.add(move) { (@site, @parent) = (none, none) }}>
    <label>
      "Site turned"
      <SiteSelect choices={Site.all.filter(it => it != :observatory)} chosen={edit @site}/>
    </label>
    <label>
      "New parent" <SiteSelect choices={Site.all.filter(it => it.is_hub())} chosen={edit @parent}/>
    </label>
    <button class="small" disabled={@move is none}>"Log other work"</button>
  </form>
}

view SiteSelect(choices: List<Site>, edit chosen: Site?) {
  <select value={edit @chosen}>
    <option value="">"Choose…"</option>
    for site in choices {
      <option value={site.name}>"{site.code} {site.label}"</option>
    }
  </select>
}
