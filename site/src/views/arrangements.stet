// Saving the working plan, and a table of how each arrangement would fare.
import fields
import unicode
import extra/data_table { column }
import widgets/dialog
import ../rules/archive { working_name }
import ../rules/coverage { Coverage }
import ../rules/moves
import ../rules/plan { Plan }
import ../state/desk
import ../state/field
import ../state/shelf
import ../state/trial
import ./loss_bar { LossBar }

data Line { name: Text, worst: Int, fullest: Int, steps: Int, in_trial: Int }
Line is fields.Fields

fn line_for(name: Str, arranged: Plan, steps: Int) -> Line {
  Line {
    name,
    worst: coverage.worst_loss(arranged.tree).left.lost(),
    fullest: moves.fullest_percent(arranged.tree),
    steps,
    in_trial: Coverage(arranged.tree, trial.down).lost(),
  }
}

pub view Arrangements() {
  live columns = [
    column("name", "Name"),
    column("worst", "Worst loss"),
    if trial.down.is_empty() {
      column("fullest", "Fullest link", numeric: true)
    } else {
      column("in_trial", "Trial loss")
    },
    column("steps", "Steps", numeric: true),
  ]

  // Each of these takes a search, which a move or a trial shouldn't repeat.
  live step_counts = Map.of(shelf.arrangements, it => (it.name, field.log.work_to(it.plan).size))
  live lines: List<Line> = [line_for(working_name, desk.working, field.steps.size)]
    + shelf.arrangements.map(it => line_for(it.name, it.plan, @step_counts[it.name]))
  live table = data_table.table(@lines, line => line.name, @columns)

  <h2>"Arrangements"</h2>
  <SaveForm/>
  <data_table.Table table={@table} label="Arrangements" class="ledger arrangements" cards={false}>
    view cell(line, column_name) {
      match column_name {
        "worst" => <LossBar percent={line.worst}/>
        "in_trial" => <LossBar percent={line.in_trial}/>
        "fullest" => "{line.fullest}%"
        "steps" => "{line.steps}"
        else => <Name name={line.name}/>
      }
    }
  </data_table.Table>
  if @table.page_count > 1 { <data_table.Footer table={@table}/> }
}

view Name(name: Str) {
  if name == working_name {
    <b>{name}</b>
  } else {
    <label class="rival">
      <input
        type="radio"
        name="rival"
        checked={shelf.rival.name == name}
        on.change={shelf.compare_with(name)}
      />
      {name}
    </label>
  }
}

view SaveForm() {
  var typed = ""
  live name = unicode.words(@typed).join(" ")
  live can_save = not @name.is_empty() and not shelf.is_reserved(@name)

  action save() {
    skip if running

    if not @can_save { return }
    chosen = copy @name
    if shelf.is_taken(chosen) {
      if not await dialog.confirm("Replace “{chosen}” with the working plan?", accept: "Replace") {
        return
      }
    }

    shelf.save(chosen)
    @typed = ""
  }

  <form on.submit={save()}>
    <input
      aria-label="Name for the working plan"
      placeholder="Name the working plan to keep it"
      maxlength="40"
      value={edit @typed}
    />
    <button class="primary" disabled={not @can_save}>"Save"</button>
    if shelf.is_reserved(@name) {
      <small role="alert">"That name is taken. Choose another."</small>
    }
  </form>
}
