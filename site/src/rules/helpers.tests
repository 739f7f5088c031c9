import ./moves { Move }
import ./plan { Plan }
import ./sites { Site }

// Reads moves such as "raven>goat s8>beacon".
pub fn read_moves(text: Str) -> List<Move> {
  text.words().list().map(word => {
    (site, parent) = word.cut('>')
    Move { site: site_named(site), parent: site_named(parent else "") }
  })
}

fn site_named(name: Str) -> Site { Site.from_name(name) else panic("there's no such site") }

pub fn plan_after(text: Str) -> Plan {
  var planned = Plan()
  for move in read_moves(text) { planned.move(move) }
  planned
}
