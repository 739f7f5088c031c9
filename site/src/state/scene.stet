// What the drawing shows: a step of the procedure, or else the plan with its trial failures.
import ../rules/coverage { Coverage }
import ../rules/sites { Site }
import ./desk
import ./job
import ./selection
import ./trial

pub live tree = job.shown_step?.before else desk.tree
pub live down: List<Site> = if job.shown_step is some(step) { [step.move.site] } else { trial.down }
pub live left = Coverage(@tree, @down)

// The radio path that's picked out, and whose profile is drawn.
pub live path = job.shown_step?.move else selection.path
