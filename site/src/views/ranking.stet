// The repeaters, ranked by the coverage that each one's loss would cost.
import fields
import extra/data_table { column }
import ../rules/advice
import ../rules/coverage { Loss }
import ../rules/moves { Move }
import ../rules/sites { Site }
import ../rules/wording
import ../state/desk
import ../state/selection
import ./knock_out { KnockOut }
import ./loss_bar { LossBar }

data Line { repeater: Site, name: Text, lost: Int, silenced: Int, unwatched: Text }
Line is fields.Fields

fn line_for(loss: Loss) -> Line {
  Line {
    repeater: loss.repeater,
    name: loss.repeater.label,
    lost: loss.left.lost(),
    silenced: loss.left.silent_instruments().size,
    unwatched: wording.unwatched_letters(loss.left),
  }
}

pub view Ranking() {
  live columns = [
    column("name", "Repeater"),
    column("lost", "Lost"),
    column("silenced", "Silent", numeric: true),
    column("unwatched", "Unwatched", sortable: false),
    column("repeater", "Trial", sortable: false),
  ]
  live lines = coverage.rank_repeaters(desk.tree).map(line_for)
  live table = data_table.table(@lines, line => line.name, @columns)

  <h2>"If one repeater fails"</h2>
  <p class="hint">
    "The coverage that this plan would lose, the instruments that would fall silent and the flanks left unwatched."
  </p>
  <data_table.Table
    table={@table}
    label="Repeaters by the cost of their loss"
    class="ledger ranking"
    cards={false}
  >
    view cell(line, column_name) {
      match column_name {
        "lost" => <LossBar percent={line.lost}/>
        "repeater" => <KnockOut site={line.repeater}/>
        else => "{@table.cell_text(line, column_name)}"
      }
    }
  </data_table.Table>
  <Advice/>
}

// The longest pause between the halves of a double click or tap.
const double_press_ms = 500.0

view Advice() {
  var last_press_ms: F64? = none
  live best = advice.best_move(desk.tree)

  // The button stays in place for the next tip, which the rest of a double press mustn't take.
  fn take_tip(move: Move, press_ms: F64) {
    is_repeat = @last_press_ms is some(last) and press_ms - last < double_press_ms
    @last_press_ms = press_ms
    if not is_repeat { selection.try_move(move) }
  }

  <aside class="note advice" tabindex="-1">
    <h3>"Workshop tip"</h3>
    if @best is some(move) {
      now = coverage.worst_loss(desk.tree).left.lost()
      then = coverage.worst_loss(desk.tree.moved(move.site, move.parent)).left.lost()
      <p>
        "Point {move.site.title()} at {move.parent.title()}. "
        if then < now {
          "The worst loss would fall from {now}% to {then}%."
        } else {
          "The worst loss would stay at {now}%, but less would hang on another repeater."
        }
      </p>
      <button on.click={take_tip(move, event.time_stamp)}>"Make this move"</button>
    } else {
      <p>"No single move would make this plan safer. Several together still might."</p>
    }
  </aside>
}
