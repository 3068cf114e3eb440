// What a meal tells a marmoset about the other one.
//
// A Clue is what the meal's size shows. The rival's plans and the charts in tracks.stet are built
// from those. A Reading adds what the marmoset knew before and what the chart shows, and is what
// the evening report puts into words.
import ./clock { Tick }
import ./duel { Duel }
import ./grove { Drops, Marmoset, Tree }
import ./history { last_stop_time, nobody_came_between, other_dug, other_emptied, other_emptied_at }
import ./lemmas {
  emptied_at_is_last_stop, forgotten_holes_have_healed, nobody_came_until_healed, position_of,
  self_or_other_emptied_last,
}
import ./notebook {
  Notebook, notebook_only_grows, other_kept_it_open, unknown_holes_are_the_others, visits_by,
}
import ./tracks { dots_show_absence, has_only_dots }
import ./woods { Woods, emptied_at, gathered, has_healed }

pub type Clue =
  | untouched            // The other marmoset hasn't drunk here since this one did.
  | other_came_at(Tick)  // The other marmoset drank here at that time, or finished digging.
  | brimming             // The hole is full, which hides when it was last emptied.

// Returns none if the visit found no sap to measure.
pub fn read_clue(notebook: Notebook, index: Size) -> Clue? {
  meal = notebook.visits[index]
  :sap(drops) = meal.found else return none
  flow = notebook.grove.flow(meal.tree)
  if drops == flow.capacity { return :brimming }

  emptied = meal.at - drops / flow.rate
  is_own = notebook.knowledge_before(index, meal.tree) is :hole(mine) and mine == emptied
  if is_own { :untouched } else { :other_came_at(emptied) }
}

// Returns the times when the clues place the other marmoset at a tree, oldest first.
pub fn sightings(notebook: Notebook, tree: Tree) -> List<Tick> {
  claim every then: Tick { result.has(then) == shows_visit(notebook, tree, then) }

  var times = List<Tick>()
  for index, visit in notebook.visits {
    if visit.tree == tree and read_clue(notebook, index) is :other_came_at(then) {
      times.push(then)
    }
  }

  times
}

// One of the clues places the other marmoset at the tree at that time.
pub spec fn shows_visit(notebook: Notebook, tree: Tree, then: Tick) -> Bool {
  any index, visit in notebook.visits {
    visit.tree == tree and read_clue(notebook, index) == :other_came_at(then)
  }
}

// `expected` is what the hole would have held if it had stayed open and been left alone.
pub type Reading =
  | no_hole    // There's none, and the marmoset knew of none.
  | healed     // There's none, though it knew of one.
  | new_hole   // It has dug one.
  | untouched  // Either the clue or the chart shows that the other hasn't emptied it since.

  // The clue dates the other's visit.
  | other_drank(then: Tick, expected: Drops)     // The hole can't have healed by then.
  | other_was_here(then: Tick, expected: Drops)  // It may have healed, and been dug again.
  | others_hole(then: Tick)                      // The marmoset knew of no hole here.

  // The hole is full, which dates no visit.
  | full_others_hole  // The marmoset knew of no hole here.
  | full_kept_open    // The hole would have healed if the other hadn't come.
  | full_no_telling

pub fn read_visit(notebook: Notebook, index: Size) -> Reading {
  visit = notebook.visits[index]
  known = notebook.knowledge_before(index, visit.tree)
  clue = read_clue(notebook, index) else {
    if visit.found is :new_hole { return :new_hole }
    return if known is :hole(_) { :healed } else { :no_hole }
  }

  match clue {
    :untouched => :untouched
    :brimming => read_full_hole(notebook, index)
    :other_came_at(then) => {
      :hole(emptied) = known else return :others_hole(then)
      expected = gathered(notebook.grove.flow(visit.tree), visit.at - emptied)
      if known.is_surely_open(then) {
        :other_drank(then, expected)
      } else {
        :other_was_here(then, expected)
      }
    }
  }
}

fn read_full_hole(notebook: Notebook, index: Size) -> Reading {
  meal = notebook.visits[index]
  :hole(emptied) = notebook.knowledge_before(index, meal.tree) else return :full_others_hole
  if has_healed(emptied, meal.at) { return :full_kept_open }
  if has_only_dots(notebook, meal.tree, emptied, meal.at) { :untouched } else { :full_no_telling }
}

// A clue never lies, and none goes missing. Since the cases exclude each other, this also says that
// every robbery is reported, unless the hole has filled again or a later robbery hides it.
pub proof fn clues_are_true(woods: Woods, who: Marmoset, index: Size) {
  require index < Notebook.of(woods, who).visits.size

  spec notebook = Notebook.of(woods, who)
  spec meal = notebook.visits[index]
  spec clue = read_clue(notebook, index)
  spec own_last = emptied_at(notebook.visits[..index], meal.tree)

  claim (clue is none) == (meal.found is not :sap(_))
  claim (clue == :brimming) == (meal.found == :sap(woods.grove.flow(meal.tree).capacity))
  claim if clue == :untouched {
    own_last is some(mine) and nobody_came_between(woods.visits, meal.tree, mine, meal.at)
  }

  claim if clue is :other_came_at(then) {
    other_emptied_at(woods.visits, who, meal.tree, then)
      and nobody_came_between(woods.visits, meal.tree, then, meal.at)
      and then <= meal.at
      and if own_last is some(mine) { mine < then }
  }

  spec position = position_of(woods.visits, who, index)
  spec earlier = woods.visits[..position]
  self_or_other_emptied_last(earlier, who, meal.tree)
  nobody_came_until_healed(woods.grove, earlier, meal.tree)
  emptied_at_is_last_stop(visits_by(earlier, who), meal.tree)
  forgotten_holes_have_healed(woods.grove, earlier, who, meal.tree, meal.at)

  // A meal below capacity gives the exact time when the hole was last emptied.
  spec flow = woods.grove.flow(meal.tree)
  prove if meal.found is :sap(drops) and drops != flow.capacity {
    emptied_at(earlier, meal.tree) is some(then) and then == meal.at - drops / flow.rate
  }
}

// The other marmoset was at the tree at each of the times that the notes can list.
pub proof fn sightings_are_true(woods: Woods, who: Marmoset, tree: Tree) {
  spec notebook = Notebook.of(woods, who)
  claim every then in sightings(notebook, tree) { other_emptied_at(woods.visits, who, tree, then) }

  prove every index, visit in notebook.visits {
    if read_clue(notebook, index) is :other_came_at(then) {
      other_emptied_at(woods.visits, who, visit.tree, then)
    }
  } by {
    clues_are_true(woods, who, index)
  }
}

// Later visits change none of the sightings.
pub proof fn sightings_are_final(
  woods: Woods,
  later: Woods,
  who: Marmoset,
  tree: Tree,
  then: Tick,
) {
  require later.continues(woods)

  claim if shows_visit(Notebook.of(woods, who), tree, then) {
    shows_visit(Notebook.of(later, who), tree, then)
  }
}

// A full hole's report never lies about what the rival did after the player's last stop there.
pub proof fn full_holes_are_read_truly(duel: Duel, index: Size) {
  require index < duel.notebook(:player).visits.size

  spec notebook = duel.notebook(:player)
  spec visits = duel.woods.visits
  spec meal = notebook.visits[index]
  spec since = last_stop_time(notebook.visits[..index], meal.tree)
  claim if meal.found is :sap(_) and read_full_hole(notebook, index) returns reading {
    match reading {
      :full_others_hole => other_dug(visits, :player, meal.tree, since, meal.at)
      :untouched => not other_emptied(visits, :player, meal.tree, since, meal.at)
      :full_kept_open => other_emptied(visits, :player, meal.tree, since, meal.at)
      :full_no_telling => true
      else => false
    }
  }

  unknown_holes_are_the_others(duel.woods, :player, index)
  other_kept_it_open(duel.woods, :player, index)
  if notebook.knowledge_before(index, meal.tree) is :hole(emptied) {
    dots_show_absence(duel, meal.tree, emptied, meal.at)
  }
}
