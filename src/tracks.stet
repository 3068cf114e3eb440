// What a marmoset's own visits and the map show of where the other one has been.
//
// Here a visit is a drink from a hole, or the end of a dig. A look that finds no hole isn't one.
import ./circuit { Hour, dawn, dusk }
import ./clock { Day, Tick, day_of, hour_of, tick_at }
import ./duel { Duel }
import ./grove { Grove, Marmoset, Tree, travel_hours }
import ./history { other_emptied_at }
import ./meals { shows_visit, sightings, sightings_are_final, sightings_are_true }
import ./notebook { Notebook, findings_show_absence, notebook_only_grows }
import ./woods { Visit, has_healed }

pub table Mark | symbol: Str {
  came         | "X"
  stayed_away  | "."
  unknown      | "?"
}

// How far back `track` alone and a timetable's warnings look.
pub const recent_days = 3

// The recent days are the last ones played, or all if there are too few.
pub fn first_recent_day(today: Day) -> Day { max(today - recent_days, 1) }

// Returns whether the other marmoset visited a tree at an hour of its own clock.
pub fn mark(notebook: Notebook, tree: Tree, day: Day, hour: Hour) -> Mark {
  claim (result is :came) == shows_visit(notebook, tree, tick_at(notebook.who.other(), day, hour))

  other = notebook.who.other()
  then = tick_at(other, day, hour)
  if sightings(notebook, tree).has(then) { return :came }

  if notebook.visits.any(visit => visit.tree == tree and rules_out(notebook.grove, visit, then)) {
    return :stayed_away
  }

  if is_within_reach(other, tree, hour) { :unknown } else { :stayed_away }
}

// What this visit found shows that nobody visited its tree at that time.
fn rules_out(grove: Grove, visit: Visit, then: Tick) -> Bool {
  match visit.found {
    :sap(_) => visit.at - visit.gathering_ticks(grove) < then < visit.at
    :no_hole | :new_hole => then < visit.at and not has_healed(then, visit.at)
  }
}

// This allows no time for a drink, since a marmoset can leave as soon as its dig ends.
fn is_within_reach(who: Marmoset, tree: Tree, hour: Hour) -> Bool {
  distance = travel_hours(who.nest, tree.place)
  dawn + distance <= hour <= dusk - distance
}

// Looks between two of the marmoset's own ticks, where the other acts on every second one.
pub fn has_only_dots(notebook: Notebook, tree: Tree, after: Tick, before: Tick) -> Bool {
  claim every then: Tick {
    if result and after < then < before and then % 2 != after % 2 {
      mark(notebook, tree, day_of(then), hour_of(then)) is :stayed_away
    }
  }

  for then in after + 1..before by 2 {
    if mark(notebook, tree, day_of(then), hour_of(then)) is not :stayed_away { return false }
  }

  true
}

// The chart never lies: the rival drank or ended a dig at every X, and at no dot.
pub proof fn marks_are_true(duel: Duel, tree: Tree, day: Day, hour: Hour) {
  spec then = tick_at(:rival, day, hour)
  spec has_visited = other_emptied_at(duel.woods.visits, :player, tree, then)

  claim if mark(duel.notebook(:player), tree, day, hour) returns shown {
    (shown is not :came or has_visited) and (shown is not :stayed_away or not has_visited)
  }

  sightings_are_true(duel.woods, :player, tree)
  ruling_out_is_sound(duel, tree, then)
}

// Neither an X nor a dot ever changes. `Session.reply` claims that each line leaves a `later` duel.
pub proof fn marks_are_final(duel: Duel, later: Duel, tree: Tree, day: Day, hour: Hour) {
  require later.woods.continues(duel.woods)

  claim if mark(duel.notebook(:player), tree, day, hour) returns first
      and mark(later.notebook(:player), tree, day, hour) returns second {
    first is :unknown or second == first
  }

  spec then = tick_at(:rival, day, hour)
  notebook_only_grows(duel.woods, later.woods, :player)
  sightings_are_final(duel.woods, later.woods, :player, tree, then)
  marks_are_true(later, tree, day, hour)
  ruling_out_is_sound(later, tree, then)
}

// Where the chart has only dots between two of the player's visits, the rival didn't come.
pub proof fn dots_show_absence(duel: Duel, tree: Tree, after: Tick, before: Tick) {
  require after % 2 == 0 and before % 2 == 0

  spec is_dotted = has_only_dots(duel.notebook(:player), tree, after, before)
  claim every visit in duel.woods.visits {
    if is_dotted and visit.who is :rival and after <= visit.at <= before { not visit.empties(tree) }
  } by {
    marks_are_true(duel, tree, day_of(visit.at), hour_of(visit.at))
  }
}

proof fn ruling_out_is_sound(duel: Duel, tree: Tree, then: Tick) {
  spec notebook = duel.notebook(:player)
  claim every index, visit in notebook.visits {
    if visit.tree == tree and rules_out(notebook.grove, visit, then) {
      not other_emptied_at(duel.woods.visits, :player, tree, then)
    }
  } by {
    findings_show_absence(duel.woods, :player, index)
  }
}
