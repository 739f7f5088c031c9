// A plan keeps one order for all its sites. These show what a move does to each hub's share of it.
part of plan

spec fn is_child(tree: Tree, hub: Site, site: Site) -> Bool {
  site != hub and tree.parent(site) == hub
}

spec fn under(tree: Tree, hub: Site, listed: [Site]) -> [Site] {
  listed.filter(site => site != hub and tree.parent(site) == hub)
}

proof fn lands(former: Plan, next: Plan, move: Move, before: Site?, sibling: Site?) {
  require move.site != move.parent and next.tree.parent(move.site) == move.parent
  require every site: Site {
    site == move.site or next.tree.parent(site) == former.tree.parent(site)
  }

  require sibling == former.children(move.parent).first_where(site => site == before)
  require next.order == placed(without(former.order, move.site), move.site, sibling)
  claim every hub: Site {
    stayed = without(former.children(hub), move.site)
    next.children(hub)
      == if hub == move.parent { placed(stayed, move.site, before) } else { stayed }
  } by {
    others_stay(former.tree, next.tree, hub, former.order, move.site)
    placed_under(next.tree, hub, without(former.order, move.site), move.site, sibling)
  }
}

proof fn others_stay(tree: Tree, after: Tree, hub: Site, listed: [Site], moved: Site) {
  require every site: Site { site == moved or after.parent(site) == tree.parent(site) }
  claim under(after, hub, without(listed, moved)) == without(under(tree, hub, listed), moved)

  if listed.size > 0 {
    others_stay(tree, after, hub, listed[..listed.size - 1], moved)
  }
}

proof fn placed_under(tree: Tree, hub: Site, listed: [Site], added: Site, before: Site?) {
  require if is_child(tree, hub, added) and before is some(site) { is_child(tree, hub, site) }
  claim under(tree, hub, placed(listed, added, before))
    == if is_child(tree, hub, added) {
      placed(under(tree, hub, listed), added, before)
    } else {
      under(tree, hub, listed)
    }

  place = listed.find_where(site => site == before) else listed.size
  (ahead, behind) = (under(tree, hub, listed[..place]), under(tree, hub, listed[place..]))
  if is_child(tree, hub, added) { goes_between(ahead, behind, added, before) }
}

proof fn goes_between(ahead: [Site], behind: [Site], added: Site, before: Site?) {
  require every site in ahead { site != before }
  require behind.size == 0 or behind[0] == before
  claim placed(ahead + behind, added, before) == ahead + [added] + behind
}
