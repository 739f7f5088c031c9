// The words of the field procedure, which the page and the downloaded copy share.
import ./field_log { Log }
import ./procedure { Step }
import ./radio
import ./sites { Site }
import ./wording

pub fn heading(step: Step) -> Text {
  site = step.move.site
  from = step.before.parent(site)
  "At {site.title()}, turn the antenna from {from.title()} to {step.move.parent.title()}."
}

fn aim(from: Site, to: Site) -> Text {
  degrees = radio.tilt(from, to)
  size = degrees.abs().to_fixed(1)
  tilt = if size == "0.0" { "level" } else if degrees < 0.0 { "{size}° down" } else { "{size}° up" }
  "{radio.bearing(from, to).zero_pad(3)}° true, {tilt}, {wording.distance(from, to)}"
}

// What the crew needs to know for one of `all_steps`, as labels and their texts.
pub fn details(step: Step, all_steps: [Step]) -> List<(Text, Text)> {
  // The sites that are listed as offline are just those that then send through the antenna.
  claim result.size >= 2 and result[1].0 == "Offline"
  claim result[1].1
    == Site.all
      .filter(site => step.before.relies_on(site, step.move.site))
      .map(site => site.code)
      .join(", ")

  left = step.left()
  offline = left.silent.map(silent => silent.code).join(", ")
  unwatched = left.flanks(:unwatched).map(flank => flank.label).join(", ")
  var lines: List<(Text, Text)> = [
    ("Aim", aim(step.move.site, step.move.parent)),
    ("Offline", offline),
    ("Unwatched", if unwatched.is_empty() { "No flank" } else { unwatched }),
  ]

  site = step.move.site
  if all_steps.first_where(it => it.number > step.number and it.move.site == site) is some(again) {
    lines.push(("Note", "This is temporary. The antenna is turned again in step {again.number}."))
  }

  lines
}

// What the steps start from.
pub fn origin(log: Log) -> Text {
  last = log.entries.last() else return "the network as built"
  "the network after log entry {log.entries.size} ({last.date})"
}

const caution = "Do the steps in order, and wait for every site to report again before the next."

pub fn preamble(log: Log) -> Text { "From {origin(log)} to this plan. {caution}" }

pub fn document(log: Log, all_steps: [Step]) -> Text {
  var text = "MOUNT KALDRA: REPOINTING THE ANTENNAS\n{preamble(log)}\n"
  for step in all_steps {
    text.add("\n{step.number}. {heading(step)}\n")
    for (label, detail) in details(step, all_steps) { text.add("   {label}: {detail}\n") }
  }

  text
}
