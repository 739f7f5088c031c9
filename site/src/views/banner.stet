// The sentence above the drawing, which sums up what it shows.
import ../rules/coverage
import ../rules/wording
import ../state/desk
import ../state/scene
import ../state/trial

pub view Banner() {
  live worst = coverage.worst_loss(desk.tree)

  <div class="banner" class.alarmed={not scene.down.is_empty()} tabindex="-1">
    <p class="figure"><b>"{scene.left.percent()}%"</b> " coverage"</p>
    <p class="summary" role="status">
      if trial.down.is_empty() {
        <b>"Every instrument reports. "</b>
        "The weakest point is {@worst.repeater.label}, whose loss would cost {@worst.left.lost()}%."
      } else {
        <b>"Trial without {wording.few_sites(trial.down)}. "</b>
        {wording.outage(scene.left)}
      }
    </p>
    if trial.down.is_empty() {
      <button on.click={trial.toggle(@worst.repeater)}>"Try losing it"</button>
    } else {
      <button on.click={trial.end()}>"End the trial"</button>
    }
  </div>
}
