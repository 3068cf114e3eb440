// The holes and their sap. The whole state is the list of visits, since a hole's level, and whether
// it has healed, depend only on when it was last emptied.
import ./circuit { Action, Hour, dusk }
import ./clock { Day, Tick, tick_at, ticks_per_day }
import ./grove { Drops, Flow, Grove, Marmoset, Tree }

pub const days_to_heal = 2

// Two days of daylight in half hours, for claims alone. It's kept apart from `days_to_heal` and
// `ticks_per_day` on purpose, so that a slip in either makes a proof fail.
pub const two_days = 48

// Returns whether a hole that's left alone after it was emptied has closed over by a later time.
pub fn has_healed(emptied: Tick, at: Tick) -> Bool { at - emptied > days_to_heal * ticks_per_day }

pub type Finding =
  | no_hole     // The marmoset came to drink, but nobody had dug here, or the hole had healed.
  | new_hole    // It dug a hole, which starts empty.
  | sap(Drops)  // There was a hole already, so it drank, even if it had come to dig.

// `at` is when the marmoset reached the sap, or would have if there were a hole.
pub data Visit { who: Marmoset, tree: Tree, action: Action, at: Tick, found: Finding }

pub fn Visit.drops(self) -> Drops {
  match @found {
    :sap(drops) => drops
    :no_hole | :new_hole => 0
  }
}

// Returns how long the meal took to gather, which for a full hole is the time that it takes to
// fill.
pub fn Visit.gathering_ticks(self, grove: Grove) -> Int {
  @drops().ceil_div(grove.flow(@tree).rate)
}

// Digging a hole and drinking from it both leave it empty.
pub fn Visit.empties(self, tree: Tree) -> Bool { @tree == tree and @found is not :no_hole }

pub type Woods { pub readonly grove: Grove, pub readonly visits: List<Visit> }
  claim are_in_order(@visits)
  claim every at, visit in @visits { is_right_finding(@grove, @visits[..at], visit) }
  claim every tree: Tree {
    (dug_at(@visits, tree) is none) == (emptied_at(@visits, tree) is none)
  }
  // Every drop is drunk at most once: all the meals from a hole never add up to more than the tree
  // has given since the hole was dug. So a new hole has none of an old one's sap.
  claim every tree: Tree { drunk(@visits, tree) <= given(@grove, @visits, tree) }

pub spec fn are_in_order(visits: [Visit]) -> Bool {
  every late in 0..visits.size {
    every early in 0..late { visits[early].at <= visits[late].at }
  }
}

// The past is unchanged: these are the same woods as before, with perhaps some later visits.
pub spec fn Woods.continues(self, earlier: Woods) -> Bool {
  @grove == earlier.grove and earlier.visits.is_prefix_of(@visits)
}

// Returns what's been drunk from the tree's latest hole.
pub spec fn drunk(visits: [Visit], tree: Tree) -> Int {
  last = visits.last() else return 0
  if last.tree == tree and last.found is :new_hole { return 0 }
  meal = if last.tree == tree and last.found is :sap(drops) { Int(drops) } else { 0 }
  drunk(visits[..visits.size - 1], tree) + meal
}

// Returns what the tree gave from when its latest hole was dug until it was last emptied.
pub spec fn given(grove: Grove, visits: [Visit], tree: Tree) -> Int {
  dug = dug_at(visits, tree) else return 0
  emptied = emptied_at(visits, tree) else return 0
  grove.flow(tree).rate * (emptied - dug)
}

pub spec fn dug_at(visits: [Visit], tree: Tree) -> Tick? {
  last = try visits.last()
  if last.tree == tree and last.found is :new_hole { return last.at }
  dug_at(visits[..visits.size - 1], tree)
}

pub spec fn emptied_at(visits: [Visit], tree: Tree) -> Tick? {
  last = try visits.last()
  if last.tree == tree and last.found is not :no_hole { return last.at }
  emptied_at(visits[..visits.size - 1], tree)
}

// Returns when either marmoset last emptied a hole in the tree, even one that has healed since. For
// what one marmoset knows, see `Notebook.knowledge`.
fn Woods.last_emptied(self, tree: Tree) -> Tick? {
  claim result == emptied_at(@visits, tree)

  var emptied: Tick? = none
  for at, visit in @visits {
    invariant emptied == emptied_at(@visits[..at], tree)

    if visit.empties(tree) { emptied = visit.at }
  }

  emptied
}

// Returns what an empty hole holds after it's been left alone.
pub fn gathered(flow: Flow, ticks: Tick) -> Drops { min(flow.rate * ticks, flow.capacity) }

// The hourly rate that's given for the map is what a hole gathers in any hour of either clock.
pub proof fn hourly_rate_is_true(flow: Flow, who: Marmoset, day: Day, hour: Hour) {
  require hour < dusk

  spec an_hour = tick_at(who, day, hour + 1) - tick_at(who, day, hour)
  claim flow.per_hour() == flow.rate * an_hour
}

pub fn Woods.new(grove: Grove) -> Woods {
  claim result.grove == grove and result.visits.is_empty()

  Woods { grove, visits: [] }
}

pub fn Woods.visit(edit self, who: Marmoset, tree: Tree, action: Action, at: Tick) {
  require if @visits.last() is some(last) { last.at <= at }

  claim @grove == old @grove
  claim @visits.size == (old @visits).size + 1 and @visits[..@visits.size - 1] == old @visits
  claim @visits.last() is some(last) and last == Visit { who, tree, action, at, found: last.found }

  found: Finding = match @last_emptied(tree) {
    some(emptied) if not has_healed(emptied, at) => :sap(gathered(@grove.flow(tree), at - emptied))
    else => if action is :dig { :new_hole } else { :no_hole }
  }

  @visits.push(Visit { who, tree, action, at, found })
}

// Sap gathers at the hole's fixed rate, up to its capacity, and a visitor drinks all of it. The
// hole lasts for two days after it was last emptied.
pub spec fn is_right_finding(grove: Grove, earlier: [Visit], visit: Visit) -> Bool {
  flow = grove.flow(visit.tree)
  emptied = emptied_at(earlier, visit.tree)
  is_open = emptied is some(then) and visit.at - then <= two_days
  match visit.found {
    :no_hole => not is_open and visit.action is :drink
    :new_hole => not is_open and visit.action is :dig
    :sap(drops) => is_open
      and emptied is some(then)
      and drops == min(flow.rate * (visit.at - then), flow.capacity)
  }
}

// A hole heals exactly when it's been left alone for more than two days, whoever dug it: a visitor
// drinks if anyone dug or drank there in the two days before, and otherwise gets nothing.
pub proof fn heals_when_left_alone(woods: Woods, index: Size) {
  require index < woods.visits.size

  spec visit = woods.visits[index]
  spec earlier = woods.visits[..index]
  claim (visit.found is :sap(_)) == any other in earlier {
    other.tree == visit.tree and other.found is not :no_hole and visit.at - other.at <= two_days
  }

  emptied_at_is_latest(earlier, visit.tree)
}

// A new hole starts empty: no later meal there has sap from before it was dug.
pub proof fn old_sap_is_lost(woods: Woods, dig_index: Size, meal_index: Size) {
  require dig_index < meal_index < woods.visits.size

  spec dig = woods.visits[dig_index]
  spec meal = woods.visits[meal_index]
  claim if dig.found is :new_hole and meal.tree == dig.tree and meal.found is :sap(drops) {
    drops <= woods.grove.flow(dig.tree).rate * (meal.at - dig.at)
  }

  spec earlier = woods.visits[..meal_index]
  emptied_at_is_latest(earlier, dig.tree)
}

pub proof fn emptied_at_is_latest(visits: [Visit], tree: Tree) {
  require are_in_order(visits)

  claim every visit in visits {
    if visit.empties(tree) { emptied_at(visits, tree) is some(then) and visit.at <= then }
  }

  claim if emptied_at(visits, tree) is some(then) {
    visits.any(visit => visit.empties(tree) and visit.at == then)
  }

  if visits.size > 0 { emptied_at_is_latest(visits[..visits.size - 1], tree) }
}
