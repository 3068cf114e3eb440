// What a marmoset's own visits and the map show of where the other one has been.
//
// Here a visit is a drink from a hole, or the end of a dig. A look that finds no hole isn't one.
import ./circuit { Hour, dawn, dusk }
import ./clock { Day, Tick, day_of, tick_at, ticks_per_day }
import ./grove { Grove, Marmoset, Tree, travel_hours }
import ./notebook { Notebook }
import ./woods { Visit }

pub table Mark | symbol: Str {
  came         | "X"
  stayed_away  | "."
  unknown      | "?"
}

// The recent days are the last three played, or all if there are fewer.
pub fn first_recent_day(today: Day) -> Day { max(today - 3, 1) }

// `at` is the same time of day, but today.
pub data Threat { at: Tick, seen_on: Int }

// Returns the other marmoset's known visits to a tree on recent days, as times of today. They're in
// order of time, and then of day.
pub fn threats(notebook: Notebook, tree: Tree, today: Day) -> List<Threat> {
  recent = notebook.sightings(tree).filter(then => day_of(then) >= first_recent_day(today))
  moved = recent.map(then => {
    Threat { at: then + (today - day_of(then)) * ticks_per_day, seen_on: day_of(then) }
  })

  moved.sorted_by(threat => (threat.at, threat.seen_on))
}

// Returns whether the other marmoset visited a tree at an hour of its own clock.
pub fn mark(notebook: Notebook, tree: Tree, day: Day, hour: Hour) -> Mark {
  other = notebook.who.other()
  then = tick_at(other, day, hour)
  if notebook.sightings(tree).has(then) { return :came }

  if notebook.visits.any(visit => visit.tree == tree and rules_out(notebook.grove, visit, then)) {
    return :stayed_away
  }

  if is_within_reach(other, tree, hour) { :unknown } else { :stayed_away }
}

// What this visit found shows that nobody visited its tree at that time.
fn rules_out(grove: Grove, visit: Visit, then: Tick) -> Bool {
  match visit.found {
    :sap(_) => visit.at - visit.gathering_ticks(grove) < then < visit.at
    :no_hole | :new_hole => then < visit.at
  }
}

// This allows no time for a drink, since a marmoset can leave as soon as its dig ends.
fn is_within_reach(who: Marmoset, tree: Tree, hour: Hour) -> Bool {
  distance = travel_hours(who.nest, tree.place)
  dawn + distance <= hour <= dusk - distance
}
