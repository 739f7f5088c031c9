// The one move that would most strengthen a network.
import ./coverage
import ./moves { Move }
import ./sites { Site }
import ./tree { Tree }

// The cost of losing each repeater, worst first. So of two such lists, the lesser belongs to the
// network with the milder worst loss, or on a tie the milder second worst, and so on.
fn exposure(tree: Tree) -> List<Int> { coverage.rank_repeaters(tree).map(loss => loss.left.lost()) }

// Returns none if no single move helps.
pub fn best_move(tree: Tree) -> Move? {
  claim if result is some(move) { moves.obstacle(tree, move) is none }
  claim if result is some(move) {
    exposure(tree.moved(move.site, move.parent)) < exposure(tree)
  }

  candidates = Site.all.flat_map(site => sites.hubs.map(parent => Move { site, parent }))
  allowed = candidates.filter(move => moves.obstacle(tree, move) is none)
  best = try allowed.min_by(move => exposure(tree.moved(move.site, move.parent)))
  if exposure(tree.moved(best.site, best.parent)) < exposure(tree) { best } else { none }
}
