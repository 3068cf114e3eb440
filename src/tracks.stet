// What a marmoset's own visits and the map show of where the other one has been.
//
// Here a visit is a drink from a hole, or the end of a dig. A look that finds no hole isn't one.
import ./circuit { Hour, dawn, dusk }
import ./clock { Day, Tick, tick_at }
import ./grove { Grove, Marmoset, Tree, travel_hours }
import ./notebook { Notebook }
import ./woods { Visit }

pub table Mark | symbol: Str {
  came         | "X"
  stayed_away  | "."
  unknown      | "?"
}

// The recent days are the last three played, or all if there are fewer.
pub fn first_recent_day(today: Day) -> Day { max(today - 3, 1) }

// Returns whether the other marmoset visited a tree at an hour of its own clock.
pub fn mark(notebook: Notebook, tree: Tree, day: Day, hour: Hour) -> Mark {
  other = notebook.who.other()
  then = tick_at(other, day, hour)
  if notebook.sightings(tree).has(then) { return :came }

  if notebook.visits.any(visit => visit.tree == tree and rules_out(notebook.grove, visit, then)) {
    return :stayed_away
  }

  if is_within_reach(other, tree, hour) { :unknown } else { :stayed_away }
}

// What this visit found shows that nobody visited its tree at that time.
fn rules_out(grove: Grove, visit: Visit, then: Tick) -> Bool {
  match visit.found {
    :sap(_) => visit.at - visit.gathering_ticks(grove) < then < visit.at
    :no_hole | :new_hole => then < visit.at
  }
}

// This allows no time for a drink, since a marmoset can leave as soon as its dig ends.
fn is_within_reach(who: Marmoset, tree: Tree, hour: Hour) -> Bool {
  distance = travel_hours(who.nest, tree.place)
  dawn + distance <= hour <= dusk - distance
}
