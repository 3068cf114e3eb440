// A marmoset's plan for one day. A Circuit that doesn't fit within the day can't be made.
import ./grove { Marmoset, Place, Tree, travel_hours }

pub const dawn = 6
pub const dusk = 18

// An hour by a marmoset's own clock. The rival's runs half an hour behind the player's.
pub type Hour = Int where dawn <= it <= dusk

pub table Action | hours: Int {
  drink          | 1
  dig            | 4
}

pub data Stop { tree: Tree, action: Action, start: Hour }

pub fn Stop.end(self) -> Int { @start + @action.hours }

// A drink empties the hole as it starts, but digging only reaches the sap as it ends.
pub fn Stop.reaches_sap(self) -> Int {
  match @action {
    :drink => @start
    :dig => @end()
  }
}

// The marmoset leaves its nest at dawn or later, has time to travel from each stop to the next, and
// is home by dusk.
pub spec fn fits_in_day(who: Marmoset, stops: [Stop]) -> Bool {
  are_within_reach = every stop in stops {
    dawn + travel_hours(who.nest, stop.tree.place) <= stop.start
      and stop.end() + travel_hours(stop.tree.place, who.nest) <= dusk
  }

  are_within_reach and every at in 1..stops.size {
    stops[at - 1].end() + travel_hours(stops[at - 1].tree.place, stops[at].tree.place)
      <= stops[at].start
  }
}

pub type Circuit { pub readonly who: Marmoset, pub readonly stops: List<Stop> }
  claim fits_in_day(@who, @stops)

// No marmoset is at a tree in the day's first hour or its last, or busy with two stops at once.
// This has its own numbers, since `fits_in_day` shares the code's.
pub proof fn is_never_overbooked(circuit: Circuit) {
  spec stops = circuit.stops
  claim every stop in stops { 7 <= stop.start and finish(stop) <= 17 }
  claim every at in 1..stops.size {
    finish(stops[at - 1]) + (if stops[at - 1].tree == stops[at].tree { 0 } else { 1 })
      <= stops[at].start
  }
}

spec fn finish(stop: Stop) -> Int {
  stop.start + (if stop.action is :dig { 4 } else { 1 })
}

pub type Misfit =
  // The stop starts before the marmoset could be there, but it would fit at that hour.
  | too_early(tree: Tree, earliest: Int)

  // The stop starts before the marmoset could be there, which is at dusk or later. One that's typed
  // with no hour starts on arrival, so it's never too soon, and gets `too_late`.
  | out_of_reach(Tree)

  // After this stop, made no sooner than the marmoset could be there, it would get home after dusk.
  | too_late(tree: Tree, home_at: Int)

// Returns the circuit of a marmoset that stays in its nest.
pub fn Circuit.new(who: Marmoset) -> Circuit {
  claim result.who == who and result.stops.is_empty()

  Circuit { who, stops: [] }
}

// Returns the soonest that the marmoset could be at a place, after its last stop.
pub fn Circuit.arrival(self, place: Place) -> Int {
  last = @stops.last() else return dawn + travel_hours(@who.nest, place)
  last.end() + travel_hours(last.tree.place, place)
}

pub fn Circuit.last_stop_at(self, tree: Tree) -> Stop? {
  @stops.last_where(stop => stop.tree == tree)
}

// Adds a stop to the end. The marmoset waits out any spare time before it.
pub fn Circuit.add(edit self, tree: Tree, action: Action, start: Int) {
  claim @who == old @who

  // A stop is accepted exactly when the circuit still fits with it.
  claim succeeds
    == (dawn <= start <= dusk and fits_in_day(@who, old @stops + [Stop { tree, action, start }]))
  claim if succeeds { @stops == old @stops + [Stop { tree, action, start }] }
  claim if fails { @stops == old @stops }

  // If a refusal names an hour, the same stop would be accepted at that hour.
  claim if fails Misfit.too_early(_, hour) {
    dawn <= hour <= dusk and fits_in_day(@who, @stops + [Stop { tree, action, start: hour }])
  }

  if start < @arrival(tree.place) { fail @misfit_when_early(tree, action) }

  home_at = @home_after(tree, action, start)
  if home_at > dusk { fail Misfit.too_late(tree, home_at) }

  @stops.push(Stop { tree, action, start })
}

// A stop that starts too soon is judged from the earliest hour that it could start, so that the
// player is never sent to an hour that would be refused too. A tree that's out of reach would also
// make the marmoset late, so that plainer reason has to come first.
fn Circuit.misfit_when_early(self, tree: Tree, action: Action) -> Misfit {
  earliest = @arrival(tree.place)
  if earliest >= dusk { return :out_of_reach(tree) }

  home_at = @home_after(tree, action, earliest)
  if home_at > dusk { :too_late(tree, home_at) } else { :too_early(tree, earliest) }
}

// Returns when the marmoset would be back in its nest, if this stop were its last.
fn Circuit.home_after(self, tree: Tree, action: Action, start: Int) -> Int {
  start + action.hours + travel_hours(tree.place, @who.nest)
}

// Returns the same circuit for another day, with a drink in place of each dig.
pub fn Circuit.repeated(self) -> Circuit {
  claim result.who == @who and result.stops.size == @stops.size
  claim every at, stop in result.stops {
    stop.action is :drink and stop.tree == @stops[at].tree and stop.start == @stops[at].start
  }

  Circuit { who: @who, stops: @stops.map(stop => Stop { ..stop, action: :drink }) }
}
