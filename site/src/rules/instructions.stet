// The words of the field procedure, which the page and the downloaded copy share.
import ./procedure { Step }
import ./radio
import ./wording

pub fn heading(step: Step) -> Text {
  site = step.move.site
  from = step.before.parent(site)
  "At {site.title()}, turn the antenna from {from.title()} to {step.move.parent.title()}."
}

// What the crew needs to know for one of `all_steps`, as labels and their texts.
pub fn details(step: Step, all_steps: [Step]) -> List<(Text, Text)> {
  (site, parent) = (step.move.site, step.move.parent)
  tilt = radio.tilt(site, parent)
  aim = "{radio.bearing(site, parent).zero_pad(3)}° true, "
    + "{tilt.abs().to_fixed(1)}° {if tilt < 0.0 { "down" } else { "up" }}, "
    + wording.distance(site, parent)

  left = step.left()
  offline = left.silent.map(silent => silent.code).join(", ")
  unwatched = left.flanks(:unwatched).map(flank => flank.label).join(", ")
  var lines: List<(Text, Text)> = [
    ("Aim", aim),
    ("Offline", offline),
    ("Unwatched", if unwatched.is_empty() { "No flank" } else { unwatched }),
  ]

  if all_steps[step.number..].first_where(later => later.move.site == site) is some(again) {
    lines.push(("Note", "This is temporary. The antenna is turned again in step {again.number}."))
  }

  lines
}

pub const caution =
  "Do the steps in order, and wait for every site to report again before the next."

pub fn document(all_steps: [Step]) -> Text {
  var text = "MOUNT KALDRA: REPOINTING THE ANTENNAS\n{caution}\n"
  for step in all_steps {
    text.add("\n{step.number}. {heading(step)}\n")
    for (label, detail) in details(step, all_steps) { text.add("   {label}: {detail}\n") }
  }

  text
}
