const tor_to_beacon = Event.move(Move { site: :tor, parent: :beacon }, before: :t5)
const raven_to_cinder = Event.move(Move { site: :raven, parent: :cinder }, before: none)

fn session_after(events: [Event]) -> Session {
  var session = Session(Plan())
  for event in events { expect session.apply(event) is none }
  session
}

test "undo puts a branch back between its former siblings, and the trial goes on" {
  var session = session_after([tor_to_beacon, :toggle(:tor), :open(Plan()), :toggle(:rime), :undo])
  expect session.plan.children(:beacon) == [:s7, :tor, :t5]
  session.apply(:undo)
  expect session.plan.children(:rime) == [:s8, :g6, :tor, :horn]
  expect session.plan.children(:tor) == [:t6, :g1]
  expect session.down == [:tor, :rime] and not session.can_undo()
}

test "a refusal leaves both Undo and Redo as they were" {
  var session = session_after([tor_to_beacon, raven_to_cinder, :undo])
  expect session.apply(:move(Move { site: :raven, parent: :mill }, before: none)) == :no_sight
  expect session == session_after([tor_to_beacon, raven_to_cinder, :undo])
}

test "a change ends what could be redone, but opening the same plan isn't a change" {
  expect not session_after([tor_to_beacon, :undo, raven_to_cinder]).can_redo()
  expect session_after([tor_to_beacon, :undo, :open(Plan())]).can_redo()
}

test "undo goes back past a thousand changes" {
  other = session_after([tor_to_beacon]).plan
  var session = session_after([raven_to_cinder])
  first = copy session.plan
  for _ in 0..600 {
    session.apply(:open(other))
    session.apply(:open(Plan()))
  }

  for _ in 0..1200 { session.apply(:undo) }
  expect session.plan == first
}

// Their claims would say nothing if they didn't return.
test "the functions that are only there to be proved get through a run of every kind of event" {
  refused = Event.move(Move { site: :rime, parent: :raven }, before: none)
  events: List<Event> = [
    :undo, :outside_change(Plan()), tor_to_beacon, :toggle(:rime), raven_to_cinder, :open(Plan()),
    :redo, :undo, :undo, refused, :undo, :end_trial, :redo,
  ]

  expect run(Plan(), events).plan == session_after([tor_to_beacon]).plan
  expect trials_make_no_difference(Session(Plan()), events)
}
