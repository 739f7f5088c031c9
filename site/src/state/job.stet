// Which of the workbench's tabs is open.

pub table Job | label: Str {
  site        | "Site"
  weak_points | "Weak points"
}

pub var current = Job.site

pub fn turn_to(job: Job) { @current = job }
