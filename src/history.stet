// The terms in which claims say what really happened, given the visits of both marmosets.
//
// `who` is the marmoset that a claim is told to, and "the other" is its opponent.
import ./grove { Marmoset, Tree }
import ./woods { Visit }

// The other marmoset drank or ended a dig at the tree in that span, which includes both its ends.
pub spec fn other_emptied(visits: [Visit], who: Marmoset, tree: Tree, from: Int, to: Int) -> Bool {
  others_stops(visits, who, tree, from, to).any(visit => visit.found is not :no_hole)
}

pub spec fn other_emptied_at(visits: [Visit], who: Marmoset, tree: Tree, then: Int) -> Bool {
  other_emptied(visits, who, tree, then, then)
}

// The other marmoset finished a new hole at the tree in that span, which includes both its ends.
pub spec fn other_dug(visits: [Visit], who: Marmoset, tree: Tree, from: Int, to: Int) -> Bool {
  others_stops(visits, who, tree, from, to).any(visit => visit.found is :new_hole)
}

spec fn others_stops(visits: [Visit], who: Marmoset, tree: Tree, from: Int, to: Int) -> [Visit] {
  visits.filter(visit => visit.who != who and visit.tree == tree and from <= visit.at <= to)
}

// Neither marmoset stopped at the tree, even to look. This span leaves out its ends, since it's
// used for the time between two visits.
pub spec fn nobody_came_between(visits: [Visit], tree: Tree, after: Int, before: Int) -> Bool {
  every visit in visits { not (visit.tree == tree and after < visit.at < before) }
}

// Returns the first dawn if there was no stop at the tree.
pub spec fn last_stop_time(visits: [Visit], tree: Tree) -> Int {
  visits.last_where(visit => visit.tree == tree)?.at else 0
}
