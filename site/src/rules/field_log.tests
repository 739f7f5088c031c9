import ./helpers { plan_after, read_moves }

const today = Date { year: 2027, month: 3, day: 1 }

fn entry(text: Str) -> Entry { Entry { move: read_moves(text)[0], date: today } }

fn log_after(text: Str) -> Log {
  var log = Log()
  for word in text.words() { log.add(entry(word)) }
  log
}

test "the field network is the network as built, after the entries in order" {
  var log = log_after("raven>cinder horn>raven")
  expect log.network() == plan_after("raven>cinder horn>raven").tree
  log.take_back()
  expect log == log_after("raven>cinder") and log.network().parent(:horn) == :rime
  log.take_back()
  expect log == Log() and log.network() == as_built
}

test "a move is judged on the field network, and a refusal changes nothing" {
  var log = Log()
  expect log.add(entry("horn>raven")) fails Refusal.blocked(:makes_loop)
  expect log.add(entry("observatory>observatory")) fails Refusal.blocked(:makes_loop)
  expect log.add(entry("raven>mill")) fails Refusal.blocked(:no_sight)
  expect log.add(entry("s5>raven")) fails Refusal.blocked(:overload(:rime, 136, 128))
  expect log.add(entry("raven>horn")) fails Refusal.already_there
  expect log == Log()

  log.add(entry("tor>beacon"))
  expect log.add(entry("tor>beacon")) fails Refusal.already_there
  expect log.add(entry("s5>raven")) succeeds
}

test "a stored log reads back, unless it's damaged or breaks a rule" {
  log = log_after("raven>cinder horn>raven")
  text = json.encode(log.record())
  expect read_record(text)?.log() == log
  for size in 0..text.size { expect read_record(text[..size]) is none }
  for parent in ["cindex", "s5", "mill", "horn", "raven"] {
    expect read_record(text.replace("cinder", parent)) is none
  }

  for damaged in [text.replace("03-01", "02-30"), text.replace("entries", "entriez"), "not a log"] {
    expect read_record(damaged) is none
  }
}
