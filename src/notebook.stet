// What one marmoset knows: its own visits, and the holes that they found. What a meal gives away
// about the other marmoset is in meals.stet.
//
// The code comes first, and then its promises. Their terms are in history.stet, and their helpers
// are in lemmas.stet.
import ./clock { Tick }
import ./grove { Grove, Marmoset, Tree }
import ./history { last_stop_time, nobody_came_between, other_dug, other_emptied }
import ./lemmas {
  emptied_at_is_last_stop, nobody_came_until_healed, other_dug_unknown_hole, position_of,
  self_or_other_emptied_last,
}
import ./woods { Visit, Woods, emptied_at_is_latest, has_healed, heals_when_left_alone, two_days }

pub type Notebook {
  pub readonly who: Marmoset,
  pub readonly grove: Grove,
  pub readonly visits: List<Visit>,
}
  claim every visit in @visits { visit.who == @who }

pub fn Notebook.of(woods: Woods, who: Marmoset) -> Notebook {
  claim result.who == who and result.grove == woods.grove
  claim result.visits == visits_by(woods.visits, who)

  Notebook { who, grove: woods.grove, visits: woods.visits.filter(visit => visit.who == who) }
}

pub spec fn visits_by(visits: [Visit], who: Marmoset) -> [Visit] {
  visits.filter(visit => visit.who == who)
}

pub fn Notebook.total(self) -> Int {
  claim result == drops_in(@visits)

  @visits.sum(visit => Int(visit.drops()))
}

pub spec fn drops_in(visits: [Visit]) -> Int {
  visits.sum(visit => if visit.found is :sap(drops) { Int(drops) } else { 0 })
}

// What a marmoset knows of a tree's hole, going by its last stop there, however long ago.
pub type Knowledge =
  | never_visited
  | no_hole(seen: Tick)  // It found none, and so it has forgotten any older one.
  | hole(emptied: Tick)  // It dug or drank. The hole may have been robbed since, or have healed.

pub fn Notebook.knowledge(self, tree: Tree) -> Knowledge { @knowledge_before(@visits.size, tree) }

// Returns what the marmoset knew before one of its visits.
pub fn Notebook.knowledge_before(self, index: Size, tree: Tree) -> Knowledge {
  require index <= @visits.size

  last = @visits[..index].last_where(visit => visit.tree == tree) else return :never_visited
  if last.found is :no_hole { :no_hole(last.at) } else { :hole(last.at) }
}

// Returns whether there's sure to be a hole still at a later time, whatever the other marmoset did.
pub fn Knowledge.is_surely_open(self, at: Tick) -> Bool {
  self is :hole(emptied) and not has_healed(emptied, at)
}

// Nobody came while a meal's sap was gathering, and nobody emptied a hole in the two days before
// there was none.
pub proof fn findings_show_absence(woods: Woods, who: Marmoset, index: Size) {
  require index < Notebook.of(woods, who).visits.size

  spec own = Notebook.of(woods, who).visits[index]
  claim if own.found is :sap(_) {
    nobody_came_between(woods.visits, own.tree, own.at - own.gathering_ticks(woods.grove), own.at)
  } else {
    every visit in woods.visits {
      not (visit.empties(own.tree) and own.at - two_days <= visit.at < own.at)
    }
  }

  spec position = position_of(woods.visits, who, index)
  spec earlier = woods.visits[..position]
  nobody_came_until_healed(woods.grove, earlier, own.tree)
  emptied_at_is_latest(earlier, own.tree)
}

// While a hole is sure to be open, whoever comes drinks from it. So nobody finds it healed, or digs
// a new one.
pub proof fn sure_holes_are_open(woods: Woods, who: Marmoset, index: Size, position: Size) {
  require index <= Notebook.of(woods, who).visits.size and position < woods.visits.size

  spec visit = woods.visits[position]
  spec known = Notebook.of(woods, who).knowledge_before(index, visit.tree)
  claim if known.is_surely_open(visit.at) and known is :hole(mine) and mine < visit.at {
    visit.found is :sap(_)
  }

  heals_when_left_alone(woods, position)
}

// If a hole still has sap more than two days after the marmoset emptied it, the other has been
// there.
pub proof fn other_kept_it_open(woods: Woods, who: Marmoset, index: Size) {
  require index < Notebook.of(woods, who).visits.size

  spec meal = Notebook.of(woods, who).visits[index]
  spec known = Notebook.of(woods, who).knowledge_before(index, meal.tree)
  claim if meal.found is :sap(_) and known is :hole(mine) and meal.at - mine > two_days {
    other_emptied(woods.visits, who, meal.tree, mine, meal.at)
  }

  spec position = position_of(woods.visits, who, index)
  spec earlier = woods.visits[..position]
  self_or_other_emptied_last(earlier, who, meal.tree)
  emptied_at_is_last_stop(visits_by(earlier, who), meal.tree)
}

// If there's sap where the marmoset knew of no hole, the other has dug one since its last stop
// there.
pub proof fn unknown_holes_are_the_others(woods: Woods, who: Marmoset, index: Size) {
  require index < Notebook.of(woods, who).visits.size

  spec notebook = Notebook.of(woods, who)
  spec meal = notebook.visits[index]
  spec since = last_stop_time(notebook.visits[..index], meal.tree)
  claim if meal.found is :sap(_) and notebook.knowledge_before(index, meal.tree) is not :hole(_) {
    other_dug(woods.visits, who, meal.tree, since, meal.at)
  }

  spec earlier = woods.visits[..position_of(woods.visits, who, index)]
  other_dug_unknown_hole(woods.grove, earlier, who, meal.tree, meal.at)
}

// Later visits take nothing out of a notebook.
pub proof fn notebook_only_grows(woods: Woods, later: Woods, who: Marmoset) {
  require later.continues(woods)

  claim Notebook.of(woods, who).visits.is_prefix_of(Notebook.of(later, who).visits)
}
