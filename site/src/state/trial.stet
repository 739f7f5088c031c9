// The sites that are knocked out on trial. They're no part of the plan, and are never saved.
import ../rules/sites { Site }
import ./desk
import ./job

pub live down = desk.down

pub fn toggle(site: Site) {
  claim before desk.apply(event) { event.is_trial() }

  desk.apply(:toggle(site))
  job.leave_step()
}

pub fn end() {
  claim before desk.apply(event) { event.is_trial() }

  desk.apply(:end_trial)
}
