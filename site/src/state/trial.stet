// The sites that are knocked out on trial. They're kept apart from the plan, and are never saved.
import ../rules/sites { Site }
import ./job

pub var down = List<Site>()

pub fn toggle(site: Site) {
  if @down.has(site) { @down.retain(other => other != site) } else { @down.push(site) }
  job.leave_step()
}

pub fn end() { @down.clear() }
