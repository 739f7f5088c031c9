import ./as_built { as_built }
import ./sites { Hub, Site }

fn why_not(site: Site, parent: Hub) -> Text {
  move = Move { site, parent }
  refusal(as_built, move, moves.obstacle(as_built, move) else return "allowed")
}

test "a loop is named by its two ends" {
  expect why_not(:rime, :raven)
    == "Rime Ridge can't send to Raven Crag. "
      + "That would make a loop, since Raven Crag already sends through Rime Ridge."
}

test "blocking ground is named, with its height and its distance from the sender" {
  expect why_not(:s3, :rime)
    == "S3 Birch Flat can't send to Rime Ridge. There's no line of sight: "
      + "the north flank rises 169 m above the beam, 4.7 km out."
}

test "an overloaded link is named by where it would point after the move" {
  expect why_not(:s5, :raven).ends_with(
    "The link from Rime Ridge to the observatory would be overloaded, with 136 kbit/s where 128 fit."
  )
  expect why_not(:horn, :cinder).contains("The link from North Horn to Cinder Knob would")
}

test "every refusal begins with a capital, and no sentence of it names the site twice" {
  for site in Site.all {
    for parent in sites.hubs {
      words = why_not(site, parent)
      if words == "allowed" { continue }
      expect words[0] is 'A'..='Z'
      for sentence in words.split_text(". ") {
        expect sentence.lower_ascii().split_text(site.title().lower_ascii()).size <= 2
      }
    }
  }
}
