import ./moves { Move }
import ./plan { Plan }
import ./sites { Site }
import ./tree { Tree }

// Reads moves such as "raven>goat s8>beacon".
pub fn read_moves(text: Str) -> List<Move> {
  text.words().list().map(word => {
    (site, parent) = word.cut('>')
    Move { site: site_named(site), parent: site_named(parent else "") }
  })
}

fn site_named(name: Str) -> Site { Site.from_name(name) else panic("there's no such site") }

pub fn plan_after(text: Str) -> Plan {
  var planned = Plan()
  for move in read_moves(text) { planned.move(move) }
  planned
}

// Raven Crag is turned twice here.
pub const roundabout =
  "goat>observatory mill>goat beacon>mill raven>goat cinder>horn g2>cinder tor>beacon raven>tor"

// Far Tor ends up where it began.
pub const there_and_back = "goat>observatory raven>goat mill>rime cinder>mill t3>cinder t4>cinder "
  + "s8>tor tor>beacon s4>cinder horn>raven s3>horn beacon>rime tor>rime"

// A slow model, which tries every order of turning each antenna once.
pub fn can_go_straight(field: Tree, goal: Tree, edit dead_ends: Set<List<Site>>) -> Bool {
  pending = field.differences(goal)
  if pending.is_empty() { return true }
  if not dead_ends.add(pending) { return false }
  for site in pending {
    next = moves.make(field, Move { site, parent: goal.parent(site) }) catch _ { continue }
    if can_go_straight(next, goal, edit dead_ends) { return true }
  }

  false
}
