// The log of the work that's been done in the field.
import fields
import extra/data_table { column }
import ../rules/field_log { Log }
import ../rules/wording

data Line { number: Int, site: Text, from: Text, to: Text, date: Text }
Line is fields.Fields

pub view Logbook(log: Log) {
  <section class="logbook on-screen" aria-label="Field log" tabindex="-1">
    <header><h2>"Field log"</h2></header>
    if log.entries.is_empty() {
      <p class="hint">"No work has been logged, so the network in the field is as it was built."</p>
    } else {
      <Entries log={log}/>
    }
  </section>
}

// The newest come first, so that they're never on a later page.
view Entries(log: Log) {
  live columns = [
    column("number", "No.", numeric: true),
    column("site", "Site", sortable: false),
    column("from", "From", sortable: false),
    column("to", "To", sortable: false),
    column("date", "Date", sortable: false, cell_class: "date"),
  ]
  live lines = List.filled_by(log.entries.size, i => {
    entry = log.entries[i]
    Line {
      number: i + 1,
      site: wording.subject(entry.move.site),
      from: log.networks[i].parent(entry.move.site).label,
      to: entry.move.parent.label,
      date: "{entry.date}",
    }
  })

  live table = data_table.table(@lines, line => "{line.number}", @columns, default_sort: "-number")

  <data_table.Table table={@table} label="Entries" class="ledger entries" cards={false}/>
  if @table.page_count > 1 { <data_table.Footer table={@table}/> }
}
