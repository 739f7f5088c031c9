test "a new plan lists every site once" {
  expect Plan().order.sorted_by(site => Int(site)) == Site.all
}

test "a site goes ahead of the sibling that's named, or else last" {
  var plan = Plan()
  plan.move(Move { site: :s8, parent: :beacon })
  expect plan.children(:beacon) == [:s7, :t5, :s8]
  plan.move(Move { site: :tor, parent: :beacon }, before: :t5)
  expect plan.children(:beacon) == [:s7, :tor, :t5, :s8] and plan.children(:tor) == [:t6, :g1]
  plan.move(Move { site: :s8, parent: :beacon }, before: :s7)
  expect plan.children(:beacon) == [:s8, :s7, :tor, :t5]
}

test "a refused move changes nothing" {
  var plan = Plan()
  expect plan.move(Move { site: :raven, parent: :mill }, before: :s6) fails moves.Obstacle.no_sight
  expect plan == Plan()
}

test "a recipe that breaks a rule, or loses a site, makes no plan" {
  expect Recipe { work: [Move { site: :s5, parent: :raven }], order: first_order }.plan() is none
  expect Recipe { work: [], order: first_order[1..] }.plan() is none
  expect Recipe { work: [], order: first_order }.plan() == Plan()
}

test "a site goes last if the one that's named isn't among its new siblings" {
  var plan = Plan()
  plan.move(Move { site: :tor, parent: :beacon }, before: each(Site.rime, :beacon, :tor, :t6))
  expect plan.children(:beacon) == [:s7, :t5, :tor]
}

test "any recipe reads back from the text that's stored for it" (saved: Recipe) {
  expect json.try_decode<Recipe>(json.encode(saved)) == saved
}

test "plans are the same if their outlines are, however they were reached" {
  var plan = Plan()
  plan.move(Move { site: :s8, parent: :rime }, before: :tor)
  expect not plan.is_same_as(Plan())
  plan.move(Move { site: :s8, parent: :rime }, before: :g6)
  plan.move(Move { site: :tor, parent: :beacon })
  expect not plan.is_same_as(Plan())
  plan.move(Move { site: :tor, parent: :rime }, before: :horn)
  plan.move(Move { site: :g1, parent: :tor })
  expect plan.is_same_as(Plan()) and plan != Plan()
}
