// What one marmoset knows: its own visits, and what the size of each meal gives away.
import ./clock { Tick }
import ./grove { Drops, Grove, Marmoset, Tree }
import ./woods { Visit, Woods, emptied_at, gathered, is_right_finding, last_emptied }

pub type Notebook {
  pub readonly who: Marmoset,
  pub readonly grove: Grove,
  pub readonly visits: List<Visit>,
}
  claim every visit in @visits { visit.who == @who }

pub fn Notebook.of(woods: Woods, who: Marmoset) -> Notebook {
  claim result.who == who and result.grove == woods.grove
  claim result.visits == visits_by(woods.visits, who)

  Notebook { who, grove: woods.grove, visits: woods.visits.filter(visit => visit.who == who) }
}

pub spec fn visits_by(visits: [Visit], who: Marmoset) -> [Visit] {
  visits.filter(visit => visit.who == who)
}

pub fn Notebook.total(self) -> Int { @visits.sum(visit => Int(visit.drops())) }

pub fn Notebook.last_emptied(self, tree: Tree) -> Tick? { last_emptied(@visits, tree) }

// Returns what a hole would hold at a later time if the other marmoset stayed away, or none if this
// one knows of no hole there.
pub fn Notebook.expected(self, tree: Tree, at: Tick) -> Drops? {
  emptied = try @last_emptied(tree)
  gathered(@grove.flow(tree), at - emptied)
}

// Returns the notebook as it was before one of its visits.
pub fn Notebook.before(self, index: Size) -> Notebook {
  Notebook { who: @who, grove: @grove, visits: @visits[..index] }
}

pub type Clue =
  | untouched            // The other marmoset hasn't drunk here since this one did.
  | other_came_at(Tick)  // The other marmoset drank here at that time, or finished digging.
  | brimming             // The hole is full, which hides when it was last emptied.

// Returns none if the visit found no sap to measure.
pub fn Notebook.clue(self, index: Size) -> Clue? {
  read_clue(@grove, @visits[..index], @visits[index])
}

// Returns the times when the clues place the other marmoset at a tree, oldest first.
pub fn Notebook.sightings(self, tree: Tree) -> List<Tick> {
  var times = List<Tick>()
  for index, visit in @visits {
    if visit.tree == tree and @clue(index) is :other_came_at(then) { times.push(then) }
  }

  times
}

fn read_clue(grove: Grove, earlier: [Visit], visit: Visit) -> Clue? {
  :sap(drops) = visit.found else return none
  flow = grove.flow(visit.tree)
  if drops == flow.capacity { return :brimming }

  emptied = visit.at - drops / flow.rate
  if last_emptied(earlier, visit.tree) == emptied { :untouched } else { :other_came_at(emptied) }
}

// A clue never lies: if it says that the other marmoset was at a hole, it was there at that time.
pub proof fn clues_are_true(woods: Woods, who: Marmoset, index: Size) {
  require index < Notebook.of(woods, who).visits.size

  spec notebook = Notebook.of(woods, who)
  claim if notebook.clue(index) is :other_came_at(then) {
    other_was_at(woods.visits, who, notebook.visits[index].tree, then)
  }

  own_meals_are_explained(woods.grove, woods.visits, who, index)
}

spec fn other_was_at(visits: [Visit], who: Marmoset, tree: Tree, then: Int) -> Bool {
  any visit in visits { visit.who != who and visit.tree == tree and visit.at == then }
}

// A meal below capacity dates from the marmoset's own last visit, or from one of the other's.
proof fn own_meals_are_explained(grove: Grove, visits: [Visit], who: Marmoset, index: Int) {
  require every at, visit in visits { is_right_finding(grove, visits[..at], visit) }
  require 0 <= index < visits_by(visits, who).size

  spec own = visits_by(visits, who)
  spec meal = own[index]
  spec flow = grove.flow(meal.tree)
  claim if meal.found is :sap(drops) and drops != flow.capacity {
    emptied_at(own[..index], meal.tree) is some(mine) and mine == meal.at - drops / flow.rate
      or other_was_at(visits, who, meal.tree, meal.at - drops / flow.rate)
  }

  spec earlier = visits[..visits.size - 1]
  if index < visits_by(earlier, who).size {
    own_meals_are_explained(grove, earlier, who, index)
  } else {
    someone_emptied_it(earlier, who, meal.tree)
  }
}

proof fn someone_emptied_it(visits: [Visit], who: Marmoset, tree: Tree) {
  claim if emptied_at(visits, tree) is some(then) {
    emptied_at(visits_by(visits, who), tree) == then or other_was_at(visits, who, tree, then)
  }

  if visits.size > 0 { someone_emptied_it(visits[..visits.size - 1], who, tree) }
}
