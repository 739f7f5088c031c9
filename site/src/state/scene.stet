// What the drawing shows: a step of the procedure, or else the plan with its trial failures. On the
// crew's sheet, it's the plan alone.
import ../rules/coverage { Coverage }
import ../rules/moves { Move }
import ../rules/procedure { Step }
import ../rules/sites { Site }
import ./desk
import ./hand { Grip }
import ./job
import ./printer
import ./selection
import ./trial

// All that can be drawn over the plan.
data Overlay {
  step: Step? = none,
  on_trial: List<Site> = [],
  path: Move? = none,
  pulled: Grip? = none,
}

live overlay = if printer.has_sheet {
  Overlay {}
} else {
  Overlay { step: job.shown_step, on_trial: trial.down, path: selection.path, pulled: hand.pulled }
}

pub live step = @overlay.step
pub live tree = @step?.before else desk.tree
pub live down: List<Site> = if @step is some(step) { [step.move.site] } else { @overlay.on_trial }
pub live left = Coverage(@tree, @down)
pub live pulled = @overlay.pulled

// The radio path that's picked out, and whose profile is drawn.
pub live path: Move? = if @step is some(step) { step.move } else { @overlay.path }
