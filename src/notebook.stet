// What one marmoset knows: its own visits, and what the size of each meal gives away.
import ./clock { Tick }
import ./grove { Drops, Grove, Marmoset, Tree }
import ./history { last_stop_time, nobody_came_between, other_dug, other_emptied, other_emptied_at }
import ./lemmas {
  emptied_at_is_last_stop, nobody_came_until_healed, position_of, other_dug_unknown_hole,
  self_or_other_emptied_last,
}
import ./woods {
  Visit, Woods, emptied_at, emptied_at_is_latest, gathered, has_healed, heals_when_left_alone,
  last_emptied, two_days,
}

pub type Notebook {
  pub readonly who: Marmoset,
  pub readonly grove: Grove,
  pub readonly visits: List<Visit>,
}
  claim every visit in @visits { visit.who == @who }

pub fn Notebook.of(woods: Woods, who: Marmoset) -> Notebook {
  claim result.who == who and result.grove == woods.grove
  claim result.visits == visits_by(woods.visits, who)

  Notebook { who, grove: woods.grove, visits: woods.visits.filter(visit => visit.who == who) }
}

pub spec fn visits_by(visits: [Visit], who: Marmoset) -> [Visit] {
  visits.filter(visit => visit.who == who)
}

pub fn Notebook.total(self) -> Int {
  claim result == drops_in(@visits)

  @visits.sum(visit => Int(visit.drops()))
}

pub spec fn drops_in(visits: [Visit]) -> Int {
  visits.sum(visit => if visit.found is :sap(drops) { Int(drops) } else { 0 })
}

// Returns when the marmoset last emptied the hole that it knows of. It knows of none if it has
// never been to the tree, or found no hole on its last stop there.
pub fn Notebook.last_emptied(self, tree: Tree) -> Tick? {
  last = try @visits.last_where(visit => visit.tree == tree)
  if last.found is :no_hole { none } else { last.at }
}

// Returns what a hole would hold at a later time if it stayed open and the other marmoset stayed
// away, or none if this one knows of no hole there.
pub fn Notebook.expected(self, tree: Tree, at: Tick) -> Drops? {
  emptied = try @last_emptied(tree)
  gathered(@grove.flow(tree), at - emptied)
}

// Returns whether a hole that the marmoset knows of is sure to be open still, whatever the other
// did.
pub fn Notebook.is_surely_open(self, tree: Tree, at: Tick) -> Bool {
  @last_emptied(tree) is some(emptied) and not has_healed(emptied, at)
}

// Returns the notebook as it was before one of its visits.
pub fn Notebook.before(self, index: Size) -> Notebook {
  Notebook { who: @who, grove: @grove, visits: @visits[..index] }
}

pub type Clue =
  | untouched            // The other marmoset hasn't drunk here since this one did.
  | other_came_at(Tick)  // The other marmoset drank here at that time, or finished digging.
  | brimming             // The hole is full, which hides when it was last emptied.

// Returns none if the visit found no sap to measure.
pub fn Notebook.clue(self, index: Size) -> Clue? {
  read_clue(@grove, @visits[..index], @visits[index])
}

// Returns the times when the clues place the other marmoset at a tree, oldest first.
pub fn Notebook.sightings(self, tree: Tree) -> List<Tick> {
  claim every then: Tick { result.has(then) == @shows_visit(tree, then) }

  var times = List<Tick>()
  for index, visit in @visits {
    if visit.tree == tree and @clue(index) is :other_came_at(then) { times.push(then) }
  }

  times
}

// One of the clues places the other marmoset at the tree at that time.
pub spec fn Notebook.shows_visit(self, tree: Tree, then: Tick) -> Bool {
  any index, visit in @visits { visit.tree == tree and @clue(index) == :other_came_at(then) }
}

fn read_clue(grove: Grove, earlier: [Visit], visit: Visit) -> Clue? {
  :sap(drops) = visit.found else return none
  flow = grove.flow(visit.tree)
  if drops == flow.capacity { return :brimming }

  emptied = visit.at - drops / flow.rate
  if last_emptied(earlier, visit.tree) == emptied { :untouched } else { :other_came_at(emptied) }
}

// A clue never lies, and none goes missing. Since the cases exclude each other, this also says that
// every robbery is reported, unless the hole has filled again or a later robbery hides it.
pub proof fn clues_are_true(woods: Woods, who: Marmoset, index: Size) {
  require index < Notebook.of(woods, who).visits.size

  spec notebook = Notebook.of(woods, who)
  spec meal = notebook.visits[index]
  spec clue = notebook.clue(index)
  spec own_last = emptied_at(notebook.visits[..index], meal.tree)

  claim (clue is none) == (meal.found is not :sap(_))
  claim (clue == :brimming) == (meal.found == :sap(woods.grove.flow(meal.tree).capacity))
  claim if clue == :untouched {
    own_last is some(mine) and nobody_came_between(woods.visits, meal.tree, mine, meal.at)
  }

  claim if clue is :other_came_at(then) {
    other_emptied_at(woods.visits, who, meal.tree, then)
      and nobody_came_between(woods.visits, meal.tree, then, meal.at)
      and then <= meal.at
      and if own_last is some(mine) { mine < then }
  }

  spec position = position_of(woods.visits, who, index)
  spec earlier = woods.visits[..position]
  self_or_other_emptied_last(earlier, who, meal.tree)
  nobody_came_until_healed(woods.grove, earlier, meal.tree)

  // A meal below capacity gives the exact time when the hole was last emptied.
  spec flow = woods.grove.flow(meal.tree)
  prove if meal.found is :sap(drops) and drops != flow.capacity {
    emptied_at(earlier, meal.tree) is some(then) and then == meal.at - drops / flow.rate
  }
}

// The other marmoset was at the tree at each of the times that the notes can list.
pub proof fn sightings_are_true(woods: Woods, who: Marmoset, tree: Tree) {
  spec notebook = Notebook.of(woods, who)
  claim every then in notebook.sightings(tree) { other_emptied_at(woods.visits, who, tree, then) }

  prove every index, visit in notebook.visits {
    if notebook.clue(index) is :other_came_at(then) {
      other_emptied_at(woods.visits, who, visit.tree, then)
    }
  } by {
    clues_are_true(woods, who, index)
  }
}

// Nobody came while a meal's sap was gathering, and nobody emptied a hole in the two days before
// there was none.
pub proof fn findings_show_absence(woods: Woods, who: Marmoset, index: Size) {
  require index < Notebook.of(woods, who).visits.size

  spec own = Notebook.of(woods, who).visits[index]
  claim if own.found is :sap(_) {
    nobody_came_between(woods.visits, own.tree, own.at - own.gathering_ticks(woods.grove), own.at)
  } else {
    every visit in woods.visits {
      not (visit.empties(own.tree) and own.at - two_days <= visit.at < own.at)
    }
  }

  spec position = position_of(woods.visits, who, index)
  spec earlier = woods.visits[..position]
  nobody_came_until_healed(woods.grove, earlier, own.tree)
  emptied_at_is_latest(earlier, own.tree)
}

// While a hole is sure to be open, whoever comes drinks from it. So nobody finds it healed, or digs
// a new one.
pub proof fn sure_holes_are_open(woods: Woods, who: Marmoset, index: Size, position: Size) {
  require index <= Notebook.of(woods, who).visits.size and position < woods.visits.size

  spec known = Notebook.of(woods, who).before(index)
  spec visit = woods.visits[position]
  claim if known.is_surely_open(visit.tree, visit.at)
      and known.last_emptied(visit.tree) is some(mine)
      and mine < visit.at {
    visit.found is :sap(_)
  }

  heals_when_left_alone(woods, position)
}

// If a hole still has sap more than two days after the marmoset emptied it, the other has been
// there.
pub proof fn other_kept_it_open(woods: Woods, who: Marmoset, index: Size) {
  require index < Notebook.of(woods, who).visits.size

  spec meal = Notebook.of(woods, who).visits[index]
  spec known = Notebook.of(woods, who).before(index).last_emptied(meal.tree)
  claim if meal.found is :sap(_) and known is some(mine) and meal.at - mine > two_days {
    other_emptied(woods.visits, who, meal.tree, mine, meal.at)
  }

  spec position = position_of(woods.visits, who, index)
  spec earlier = woods.visits[..position]
  self_or_other_emptied_last(earlier, who, meal.tree)
  emptied_at_is_last_stop(visits_by(earlier, who), meal.tree)
}

// If there's sap where the marmoset knew of no hole, the other has dug one since its last stop
// there.
pub proof fn unknown_holes_are_the_others(woods: Woods, who: Marmoset, index: Size) {
  require index < Notebook.of(woods, who).visits.size

  spec notebook = Notebook.of(woods, who)
  spec meal = notebook.visits[index]
  spec since = last_stop_time(notebook.visits[..index], meal.tree)
  claim if meal.found is :sap(_) and notebook.before(index).last_emptied(meal.tree) is none {
    other_dug(woods.visits, who, meal.tree, since, meal.at)
  }

  spec earlier = woods.visits[..position_of(woods.visits, who, index)]
  other_dug_unknown_hole(woods.grove, earlier, who, meal.tree, meal.at)
}

// Later visits take nothing out of a notebook, and change none of its sightings.
pub proof fn notebook_only_grows(
  woods: Woods,
  later: Woods,
  who: Marmoset,
  tree: Tree,
  then: Tick,
) {
  require later.continues(woods)

  spec first = Notebook.of(woods, who)
  spec second = Notebook.of(later, who)
  claim first.visits.is_prefix_of(second.visits)
  claim if first.shows_visit(tree, then) { second.shows_visit(tree, then) }
}
