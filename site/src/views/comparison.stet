// The working plan beside one other arrangement.
import fields
import extra/data_table { column }
import widgets/dialog
import ../rules/coverage { Coverage }
import ../rules/sites
import ../state/desk
import ../state/notices
import ../state/shelf { Arrangement }
import ./loss_bar { LossBar }

data Line { name: Text, ours: Int, theirs: Int }
Line is fields.Fields

action ask_to_open(chosen: Arrangement) {
  skip if running

  replaced = desk.at_stake()
  if not shelf.keeps(replaced) {
    is_willing = await dialog.confirm(
      "Open “{chosen.name}”?",
      detail: "The working plan has no name, and will be replaced.",
      accept: "Open anyway",
      decline: "Cancel",
      is_destructive: true,
    )

    if not is_willing { return }
    if not desk.is_still_at_stake(replaced) {
      return notices.refuse(
        "The working plan changed while you were being asked, so “{chosen.name}” wasn't opened."
      )
    }
  }

  desk.apply(:open(chosen.plan))
}

action ask_to_discard(name: Text) {
  skip if running

  if await dialog.confirm("Delete “{name}”?", accept: "Delete it", is_destructive: true) {
    shelf.discard(name)
  }
}

pub view Comparison(rival: Arrangement) {
  live changed = desk.tree.differences(rival.plan.tree)

  <header>
    <h3>"Beside “{rival.name}”"</h3>
    <button
      class="small"
      disabled={rival.plan == desk.working}
      data-tip="Make it the working plan. You can undo this."
      on.click={ask_to_open(rival)}
    >
      "Open"
    </button>
    if shelf.is_saved(rival.name) {
      <button class="small" on.click={ask_to_discard(rival.name)}>"Delete"</button>
    }
  </header>
  if @changed.is_empty() {
    <p class="hint">"Every antenna points the same way as in the working plan."</p>
  } else {
    <Losses rival={rival}/>
    <ul class="changes">
      for site in @changed {
        <li>
          <b>{site.title()}</b>
          " sends to {desk.tree.parent(site).title()}, and not to {rival.plan.tree.parent(site).title()}."
        </li>
      }
    </ul>
    <p class="hint">"In Fig. 1, the paths that only “{rival.name}” has are purple."</p>
  }
}

view Losses(rival: Arrangement) {
  live columns = [
    column("name", "Loss without"), column("ours", "Working plan"), column("theirs", "The other"),
  ]
  live lines = sites.repeaters.map(repeater => Line {
    name: repeater.label,
    ours: Coverage(desk.tree, [repeater]).lost(),
    theirs: Coverage(rival.plan.tree, [repeater]).lost(),
  })

  live table = data_table.table(@lines, line => line.name, @columns)

  <data_table.Table
    table={@table}
    label="The cost of losing each repeater"
    class="ledger losses"
    cards={false}
  >
    view cell(line, column_name) {
      match column_name {
        "ours" => <LossBar percent={line.ours}/>
        "theirs" => <LossBar percent={line.theirs} is_rival/>
        else => "{line.name}"
      }
    }
  </data_table.Table>
}
