// The sentences in which the page explains its rules.
import ./moves { Move, Obstacle }
import ./radio
import ./terrain
import ./tree { Tree }

// Names what stands in the way of a move.
pub fn refusal(tree: Tree, move: Move, obstacle: Obstacle) -> Text {
  (site, parent) = (move.site.title(), move.parent.title())
  reason = match obstacle {
    :makes_loop => "That would make a loop, since {parent} already sends through {site}."
    :no_sight => blockage(move)
    :overload(sender, needed, limit) => {
      receiver = if sender == move.site { move.parent } else { tree.parent(sender) }
      link = "The link from {sender.title()} to {receiver.title()}"
      "{link} would be overloaded, with {needed} kbit/s where {limit} fit."
    }
  }

  "{site} can't send to {parent}. {reason}"
}

fn blockage(move: Move) -> Text {
  worst = radio.tightest(move.site, move.parent)
  excess = (-worst.clearance()).ceil().to_int_clamped().with_commas()
  distance = (worst.share * radio.length(move.site, move.parent)).to_fixed(1)
  ground = terrain.landform(worst.place)
  "There's no line of sight: {ground} rises {excess} m above the beam, {distance} km out."
}
