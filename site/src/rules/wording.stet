// The sentences in which the page explains its rules.
import ./coverage { Coverage }
import ./field_log { Conflict, Log, Refusal }
import ./sites { Site }
import ./moves { Move, Obstacle }
import ./radio
import ./terrain
import ./tree { Tree }
import ./verdicts { Verdict }

// Names what stands in the way of a move.
pub fn refusal(tree: Tree, move: Move, obstacle: Obstacle) -> Text {
  if move.site == move.parent {
    return "{subject(move.site)} can't go inside its own branch. That would make a loop."
  }

  (site, parent) = (move.site.title(), move.parent.title())
  reason = match obstacle {
    :makes_loop => "That would make a loop, since {parent} already sends through {site}."
    :no_sight => blockage(move)
    :overload(sender, needed, limit) => {
      receiver = if sender == move.site { move.parent } else { tree.parent(sender) }
      link = "The link from {sender.title()} to {receiver.title()}"
      "{link} would be overloaded, with {needed} kbit/s where {limit} fit."
    }
  }

  "{subject(move.site)} can't send to {parent}. {reason}"
}

// Says why a move wasn't logged. `field` is the network that it was tried on.
pub fn log_refusal(field: Tree, move: Move, refused: Refusal) -> Text {
  reason = match refused {
    :blocked(obstacle) => refusal(field, move, obstacle)
    :already_there => "{subject(move.site)} already points at {move.parent.title()}."
  }

  "That can't be done in the field, so it wasn't logged. {reason}"
}

// Says why the entry at `index` can't be removed.
pub fn removal_refusal(log: Log, index: Size, conflict: Conflict) -> Text {
  (number, move) = (conflict.index + 1, log.entries[conflict.index].move)
  reason = match conflict.refusal {
    :blocked(obstacle) =>
      "entry {number} couldn't have been done. {refusal(conflict.field, move, obstacle)}"
    :already_there => "entry {number} would turn nothing. {subject(move.site)} would already point at {move.parent.title()}."
  }

  "Entry {index + 1} can't be removed, so the field log stays as it was. Without it, {reason}"
}

// The site's title, at the start of a sentence.
pub fn subject(site: Site) -> Text {
  if site == :observatory { "The observatory" } else { site.title() }
}

fn blockage(move: Move) -> Text {
  worst = radio.tightest(move.site, move.parent)
  excess = meters((-worst.clearance()).ceil())
  along = (worst.share * radio.length(move.site, move.parent)).to_fixed(1)
  ground = terrain.landform(worst.place)
  "There's no line of sight: {ground} rises {excess} above the beam, {along} km out."
}

// A line below one of the Site tab's choices.
pub fn verdict(given: Verdict) -> Text {
  match given {
    :points_here => "Points here now"
    :not_yet_turned => "Planned, but not yet turned"
    :clear(worst_loss, goes_back) => {
      opening = if goes_back { "In the plan, going back here is clear" } else { "Clear" }
      "{opening}. The worst loss would be {worst_loss}%"
    }
    :blocked(obstacle, true) => going_back_label(obstacle)
    :blocked(obstacle, false) => obstacle_label(obstacle)
  }
}

// Names an obstacle in a few words.
fn obstacle_label(obstacle: Obstacle) -> Text {
  match obstacle {
    :makes_loop => "Would make a loop"
    :no_sight => "No line of sight"
    :overload(sender, needed, limit) =>
      "Overloads {sender.label}'s link: {needed} of {limit} kbit/s"
  }
}

// The same, for the parent that an antenna has in the field. The obstacle is only in the plan.
fn going_back_label(obstacle: Obstacle) -> Text {
  outcome = match obstacle {
    :makes_loop => "make a loop"
    :no_sight => "have no line of sight"
    :overload(sender, needed, limit) =>
      "need {needed} of {limit} kbit/s, and overload {sender.label}'s link"
  }

  "In the plan, going back here would {outcome}"
}

pub fn meters(height: F64) -> Text { "{height.round().to_int_clamped().with_commas()} m" }

pub fn distance(from: Site, to: Site) -> Text { "{radio.length(from, to).to_fixed(1)} km" }

// As in "a, b and c".
pub fn listed(items: [Text]) -> Text {
  last = items.last() else return ""
  if items.size == 1 { last } else { "{items[..items.size - 1].join(", ")} and {last}" }
}

// Names up to three sites, and only counts more than that.
pub fn few_sites(chosen: [Site]) -> Text {
  if chosen.size > 3 { "{chosen.size} sites" } else { listed(chosen.map(site => site.title())) }
}

// Says how many instruments are silent, and which flanks that leaves unwatched.
pub fn outage(left: Coverage) -> Text {
  silent = left.silent_instruments().size.with_noun("instrument is", "instruments are")
  names = left.flanks(:unwatched).map(flank => Text(flank.name))
  flanks = match names.size {
    0 => "no flank is"
    1 => "the {listed(names)} flank is"
    6 => "every flank is"
    else => "the {listed(names)} flanks are"
  }

  "{silent} silent, and {flanks} unwatched."
}

// Says what would be left if a site went down, as well as those that are `on_trial`.
pub fn without_site(tree: Tree, site: Site, on_trial: [Site]) -> Text {
  (now, left) = (Coverage(tree, on_trial), Coverage(tree, on_trial + [site]))
  opening = if on_trial.is_empty() { "Coverage" } else { "Counting the trial, coverage" }
  change = if left.percent() < now.percent() { "falls to" } else { "stays at" }
  "{opening} {change} {left.percent()}%. {outage(left)}"
}

// As in "N NE".
pub fn unwatched_letters(left: Coverage) -> Text {
  flanks = left.flanks(:unwatched)
  if flanks.is_empty() { "none" } else { flanks.map(flank => flank.short).join(" ") }
}
