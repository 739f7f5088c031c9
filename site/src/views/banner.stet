// The sentence above the drawing, which sums up what it shows.
import ../rules/coverage
import ../rules/wording
import ../state/desk
import ../state/field
import ../state/job
import ../state/scene
import ../state/trial
import ./stillness

data Words { headline: Text, detail: Text, button: Text }

live worst = coverage.worst_loss(desk.tree)
live last_number = field.log.entries.size + field.steps.size

live words = if scene.step is some(step) {
  Words {
    headline: "Step {step.number} of {@last_number}, while {step.move.site.title()} is repointed.",
    detail: wording.outage(scene.left),
    button: "Back to the plan",
  }
} else if not scene.down.is_empty() {
  Words {
    headline: "Trial without {wording.few_sites(scene.down)}.",
    detail: wording.outage(scene.left),
    button: "End the trial",
  }
} else {
  Words {
    headline: "Every instrument reports.",
    detail: "The weakest point is {@worst.repeater.label}, whose loss would cost {@worst.left.lost()}%.",
    button: "Try losing it",
  }
}

fn press() {
  claim before desk.apply(event) { event.is_trial() }

  if scene.step is not none {
    job.leave_step()
  } else if not scene.down.is_empty() {
    trial.end()
  } else {
    trial.toggle(@worst.repeater)
  }
}

pub view Banner() {
  <div class="banner" class.alarmed={not scene.down.is_empty()} data-steady={stillness.Part.banner}>
    <p class="figure"><b>"{scene.left.percent()}%"</b> " coverage"</p>
    <p class="summary" role="status"><b>"{@words.headline} "</b> {@words.detail}</p>
    <button class="on-screen" on.click={press()}>{@words.button}</button>
  </div>
}
