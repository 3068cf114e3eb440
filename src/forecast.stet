// Estimates what a stop is worth, in drops of lead over the other marmoset.
//
// A drink is worth the meal plus what it takes from the other's later meals. That sum is largest
// just before the other is expected, which is why the rival turns up just ahead of the player.
import ./circuit { Action, Stop, dawn }
import ./clock { Day, Tick, last_day, sap_tick, tick_at, ticks_per_day }
import ./grove { Tree, travel_hours }
import ./habits { Habits }
import ./notebook { Notebook }

pub type Forecast { notebook: Notebook, habits: Habits, day: Day }

pub fn Forecast.new(take notebook: Notebook, day: Day) -> Forecast {
  habits = Habits.learn(notebook, day)
  Forecast { notebook, habits, day }
}

// `earlier` is when the same circuit has already emptied this tree, if it has.
pub fn Forecast.worth(self, stop: Stop, earlier: Tick?) -> F64 {
  at = sap_tick(@notebook.who, @day, stop)
  bare = match @notebook.knowledge(stop.tree) {
    :hole(_) if stop.action is :dig => return 0.0
    :hole(emptied) => return @drink_worth(stop.tree, earlier else emptied, at)
    :no_hole(seen) => seen
    :never_visited => 0  // Every tree was bare at the first dawn.
  }

  // Without a hole that it knows of, one look a day is enough.
  if earlier is not none { return 0.0 }

  is_dug = @chance_of_hole(stop.tree, at - bare)
  meal = is_dug * @drink_worth(stop.tree, (bare + at) / 2, at)
  match stop.action {
    :drink => meal + is_dug * @future_sap(stop.tree, at) * share_for_scouting
    :dig => meal + (1.0 - is_dug) * @future_sap(stop.tree, at) * @share_for_digging(stop.tree)
  }
}

// The part of a hole's future sap that's gained by finding out about it.
const share_for_scouting = 0.05

// The part of a new hole's future sap that its digger expects to get beyond the other's part.
fn Forecast.share_for_digging(self, tree: Tree) -> F64 {
  match travel_hours(@notebook.who.nest, tree.place) - @other_distance(tree) {
    0 => 0.3
    difference => if difference < 0 { 0.4 } else { 0.0 }
  }
}

fn Forecast.other_distance(self, tree: Tree) -> Int {
  travel_hours(@notebook.who.other().nest, tree.place)
}

// Returns the chance that the other has dug a tree that's been out of sight for so long.
fn Forecast.chance_of_hole(self, tree: Tree, unseen_ticks: Int) -> F64 {
  days = F64(max(unseen_ticks - 2 * Action.dig.hours, 0)) / F64(ticks_per_day)
  wasted_looks = @notebook.visits.count(visit => visit.tree == tree and visit.found is :no_hole)
  daily_chance = 0.6 / F64(@other_distance(tree) + wasted_looks)
  1.0 - (1.0 - daily_chance).pow(days)
}

fn Forecast.future_sap(self, tree: Tree, from: Tick) -> F64 {
  F64(@notebook.grove.flow(tree).rate * (last_day * ticks_per_day - from))
}

fn Forecast.drink_worth(self, tree: Tree, emptied: Tick, at: Tick) -> F64 {
  // Look ahead until the marmoset could be back tomorrow, since a late drink robs an early riser.
  who = @notebook.who
  back = tick_at(who, @day, dawn + travel_hours(who.nest, tree.place)) + ticks_per_day
  horizon = min(back, last_day * ticks_per_day)

  meal = @leave_alone(tree, 0.0, emptied, at).level
  meal + @leave_alone(tree, meal, at, horizon).lost - @leave_alone(tree, 0.0, at, horizon).lost
}

// What's expected to be in a hole, and to have gone to the other marmoset.
data Outlook { level: F64, lost: F64 }

fn Forecast.leave_alone(self, tree: Tree, level: F64, from: Int, until: Int) -> Outlook {
  flow = @notebook.grove.flow(tree)
  var outlook = Outlook { level, lost: 0.0 }
  for tick in from + 1..=until {
    outlook.level = min(outlook.level + F64(flow.rate), F64(flow.capacity))
    taken = outlook.level * @habits.chance(tree, tick)
    outlook.level -= taken
    outlook.lost += taken
  }

  outlook
}
