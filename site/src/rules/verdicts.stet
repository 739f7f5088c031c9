// What the Site tab says of each hub that an antenna could point at. The words are in wording.stet.
import ./coverage
import ./moves { Move, Obstacle }
import ./tree { Tree }

// The last two judge the move in the plan. It `goes_back` if the antenna still points there in the
// field.
pub type Verdict =
  | points_here
  | not_yet_turned
  | clear(worst_loss: Int, goes_back: Bool)
  | blocked(Obstacle, goes_back: Bool)

// Which network already has a site send to a hub.
pub type Standing = both | plan_only | field_only | neither

pub fn standing_of(move: Move, planned: Tree, field: Tree) -> Standing {
  match (planned.parent(move.site) == move.parent, field.parent(move.site) == move.parent) {
    (true, true) => :both
    (true, false) => :plan_only
    (false, true) => :field_only
    (false, false) => :neither
  }
}

// Each of these gets a line.
pub fn of(move: Move, planned: Tree, standing: Standing) -> List<Verdict> {
  match standing {
    :both => [:points_here]
    :plan_only => [:not_yet_turned]
    :field_only => [:points_here, judged(move, planned, goes_back: true)]
    :neither => [judged(move, planned)]
  }
}

fn judged(move: Move, planned: Tree, goes_back: Bool = false) -> Verdict {
  if moves.obstacle(planned, move) is some(found) { return :blocked(found, goes_back: goes_back) }
  worst = coverage.worst_loss(planned.moved(move.site, move.parent))
  :clear(worst_loss: worst.left.lost(), goes_back: goes_back)
}
