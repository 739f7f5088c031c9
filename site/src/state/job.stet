// Which of the workbench's tabs is open, and which step of the procedure is on the drawing.
import ../rules/procedure { Step }
import ./field

pub table Job | label: Str {
  site        | "Site"
  weak_points | "Weak points"
  compare     | "Compare"
  procedure   | "Procedure"
}

pub var current = Job.site
var chosen_step: Step? = none

// A step is only shown while it's still part of the plan's procedure.
pub live shown_step = field.steps.first_where(step => step == @chosen_step)

pub fn turn_to(job: Job) {
  @current = job
  leave_step()
}

pub fn show_step(step: Step) { @chosen_step = step }

pub fn leave_step() { @chosen_step = none }
