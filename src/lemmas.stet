// Steps that the proofs about notebooks share. None is a promise to the player by itself.
import ./grove { Grove, Marmoset, Tree }
import ./history { last_stop_time, other_dug, other_emptied_at }
import ./notebook { visits_by }
import ./woods { Visit, are_in_order, emptied_at, emptied_at_is_latest, is_right_finding, two_days }

// Returns where one marmoset's visit comes among those of both.
internal spec fn position_of(visits: [Visit], who: Marmoset, index: Int) -> Int {
  claim if 0 <= index < visits_by(visits, who).size {
    0 <= result < visits.size
      and visits[result] == visits_by(visits, who)[index]
      and visits_by(visits[..result], who) == visits_by(visits, who)[..index]
  }

  if visits.is_empty() { return 0 }
  earlier = visits[..visits.size - 1]
  if index < visits_by(earlier, who).size { position_of(earlier, who, index) } else { earlier.size }
}

// A hole was last emptied either by the marmoset's own last visit, or by a later one of the
// other's.
internal proof fn self_or_other_emptied_last(visits: [Visit], who: Marmoset, tree: Tree) {
  claim if emptied_at(visits, tree) is some(then) {
    emptied_at(visits_by(visits, who), tree) == then or other_emptied_at(visits, who, tree, then)
  }

  claim if emptied_at(visits_by(visits, who), tree) is some(mine) {
    any visit in visits { visit.tree == tree and visit.at == mine }
  }

  if visits.size > 0 {
    self_or_other_emptied_last(visits[..visits.size - 1], who, tree)
  }
}

// Any visit to an open hole empties it. So after a hole was last emptied, nobody came to its tree
// until it had healed.
internal proof fn nobody_came_until_healed(grove: Grove, visits: [Visit], tree: Tree) {
  require are_in_order(visits)
  require every at, visit in visits { is_right_finding(grove, visits[..at], visit) }

  claim if emptied_at(visits, tree) is some(then) {
    every visit in visits {
      if visit.tree == tree { visit.at <= then or visit.at > then + two_days }
    }
  }

  if visits.size > 0 {
    nobody_came_until_healed(grove, visits[..visits.size - 1], tree)
  }
}

// If the last stop at a tree found or made a hole, that's when the hole was last emptied.
internal proof fn emptied_at_is_last_stop(visits: [Visit], tree: Tree) {
  claim if visits.last_where(visit => visit.tree == tree) is some(last)
      and last.found is not :no_hole {
    emptied_at(visits, tree) == last.at
  }

  if visits.size > 0 { emptied_at_is_last_stop(visits[..visits.size - 1], tree) }
}

// If a marmoset's last stop at a tree found no hole, any that it had emptied there has healed. So a
// notebook loses nothing by forgetting it.
internal proof fn forgotten_holes_have_healed(
  grove: Grove,
  visits: [Visit],
  who: Marmoset,
  tree: Tree,
  now: Int,
) {
  require are_in_order(visits)
  require every at, visit in visits { is_right_finding(grove, visits[..at], visit) }
  require every visit in visits { visit.at <= now }

  spec own = visits_by(visits, who)
  claim if emptied_at(own, tree) is some(mine)
      and (own.last_where(visit => visit.tree == tree)?.found else :no_hole) is :no_hole {
    now - mine > two_days
  }

  if visits.last() is some(last) {
    spec earlier = visits[..visits.size - 1]
    forgotten_holes_have_healed(grove, earlier, who, tree, last.at)
    emptied_at_is_latest(visits_by(earlier, who), tree)
    emptied_at_is_latest(earlier, tree)
  }
}

// A hole that's open now is of the other's digging, if the marmoset's own visits show none.
internal proof fn other_dug_unknown_hole(
  grove: Grove,
  visits: [Visit],
  who: Marmoset,
  tree: Tree,
  now: Int,
) {
  require are_in_order(visits)
  require every at, visit in visits { is_right_finding(grove, visits[..at], visit) }
  require every visit in visits { visit.at <= now }

  spec own = visits_by(visits, who).last_where(visit => visit.tree == tree)
  claim if emptied_at(visits, tree) is some(then)
      and now - then <= two_days
      and (own?.found else :no_hole) is :no_hole {
    other_dug(visits, who, tree, last_stop_time(visits_by(visits, who), tree), now)
  }

  if visits.last() is some(last) {
    other_dug_unknown_hole(grove, visits[..visits.size - 1], who, tree, last.at)
  }
}
