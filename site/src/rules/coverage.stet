// What still reports from each flank while some sites are down.
import ./sites { Site, instruments }
import ./terrain { Flank }
import ./tree { Tree }

// A flank is watched while a seismometer and an instrument of another kind report from it, so that
// one can confirm the other. With less than that its watch is thin, and with nothing it's
// unwatched.
pub table Watch | label: Str {
  watched       | "Watched"
  thin          | "Thin"
  unwatched     | "Unwatched"
}

// `silent` has each site that can't reach the observatory, whether it's down or only cut off.
pub type Coverage { pub readonly silent: List<Site> }

pub fn Coverage.new(tree: Tree, down: [Site]) -> Coverage {
  claim every site in Site.all {
    result.is_silent(site) == (any failed in down { tree.relies_on(site, failed) })
  }

  Coverage { silent: Site.all.filter(site => down.any(failed => tree.relies_on(site, failed))) }
}

pub fn Coverage.is_silent(self, site: Site) -> Bool { @silent.has(site) }

pub fn Coverage.silent_instruments(self) -> List<Site> { @silent.filter(site => not site.is_hub()) }

// The percent of the volcano's coverage that's lost.
pub fn Coverage.lost(self) -> Int { @silent.sum(site => site.kind.points) }

pub fn Coverage.percent(self) -> Int { 100 - @lost() }

pub fn instruments_on(flank: Flank) -> List<Site> {
  instruments.filter(site => site.flank() == flank)
}

pub fn Coverage.watch(self, flank: Flank) -> Watch {
  // A flank is never called covered when nothing reports from it, or unwatched when something does.
  claim (result == :unwatched) == (every site in instruments_on(flank) { @is_silent(site) })
  claim (result == :watched)
    == ((any site in instruments_on(flank) { not @is_silent(site) and site.kind == :seismometer })
      and (any site in instruments_on(flank) {
        not @is_silent(site) and site.kind != :seismometer
      }))

  reporting = instruments_on(flank).filter(site => not @is_silent(site))
  if reporting.is_empty() { return :unwatched }
  seismometers = reporting.count(site => site.kind == :seismometer)
  if 0 < seismometers < reporting.size { :watched } else { :thin }
}

pub fn Coverage.flanks(self, watch: Watch) -> List<Flank> {
  Flank.all.filter(flank => @watch(flank) == watch)
}

// What would be left if one repeater failed, and nothing else did.
pub data Loss { key repeater: Site, left: Coverage }

// Every repeater, with the costliest loss first.
pub fn rank_repeaters(tree: Tree) -> List<Loss> {
  spec unranked =
    sites.repeaters.map(repeater => Loss { repeater, left: Coverage(tree, [repeater]) })
  claim is_permutation(result, unranked)
  claim every i in 1..result.size { result[i - 1].left.lost() >= result[i].left.lost() }

  losses = sites.repeaters.map(repeater => Loss { repeater, left: Coverage(tree, [repeater]) })
  losses.sorted_by(loss => -loss.left.lost())
}

pub fn worst_loss(tree: Tree) -> Loss { rank_repeaters(tree)[0] }
