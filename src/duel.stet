// A duel, from the first dawn to the last dusk.
import ./circuit { Circuit, Stop }
import ./clock { Day, last_day, sap_tick }
import ./grove { Grove, Marmoset, travel_hours }
import ./notebook { Notebook, drops_in, visits_by }
import ./rival
import ./woods { Visit, Woods }

pub type DaysPlayed = Int where 0 <= it <= last_day

// `seed` chooses the rival's whims.
pub type Duel {
  pub readonly woods: Woods,
  pub readonly seed: u32,
  pub readonly days_played: DaysPlayed = 0,
}
  claim every visit in @woods.visits { is_in_range(visit) }
  claim every visit in @woods.visits { visit.at % 2 == Int(visit.who) }  // They take turns.

// The visitor had time to come from its nest that day, and to get back.
pub spec fn is_in_range(visit: Visit) -> Bool {
  hour = 6 + visit.at % 24 / 2
  distance = travel_hours(visit.who.nest, visit.tree.place)
  6 + distance <= hour and hour + distance <= 18
}

pub fn Duel.new(grove: Grove, seed: u32) -> Duel { Duel { woods: Woods.new(grove), seed } }

// Returns the day to plan next, or none if the duel is over.
pub fn Duel.today(self) -> Day? { Day.of(@days_played + 1) }

pub fn Duel.notebook(self, who: Marmoset) -> Notebook { Notebook.of(@woods, who) }

// Returns whoever has drunk more, or none for a draw.
pub fn Duel.leader(self) -> Marmoset? {
  spec lead = lead_in(@woods.visits)
  claim (result == :player) == (lead > 0) and (result == :rival) == (lead < 0)

  mine = @notebook(:player).total()
  theirs = @notebook(:rival).total()
  if mine > theirs { :player } else if theirs > mine { :rival } else { none }
}

// Returns how many more drops the player has drunk than the rival.
pub spec fn lead_in(visits: [Visit]) -> Int {
  drops_in(visits_by(visits, :player)) - drops_in(visits_by(visits, :rival))
}

fn Duel.rival_circuit(self, day: Day) -> Circuit { rival.plan(@notebook(:rival), day, @seed) }

// The rival learns about the player only from holes that it visits. If its own visits went the same
// way in two duels, then it plans the same circuit in both, whatever else the player did.
pub proof fn rival_knows_only_its_own_visits(a: Duel, b: Duel, day: Day) {
  require a.woods.grove == b.woods.grove and a.seed == b.seed
  require visits_by(a.woods.visits, :rival) == visits_by(b.woods.visits, :rival)

  claim if a.rival_circuit(day) returns one and b.rival_circuit(day) returns other { one == other }
}

pub fn Duel.play_day(edit self, mine: Circuit) {
  require mine.who == :player and @days_played < last_day

  // The past stays as it was. So do the grove and the seed, which could otherwise carry word of the
  // player's plan to the rival.
  claim @woods.continues(old @woods) and @seed == old @seed
  claim @days_played == old @days_played + 1

  spec before = old @woods.visits
  claim follows(visits_by(@woods.visits[before.size..], :player), mine.stops, @days_played)

  // The rival goes by the plan that it made from its notebook, without seeing the player's.
  claim follows(
    visits_by(@woods.visits[before.size..], :rival),
    (old self).rival_circuit(@days_played).stops,
    @days_played,
  )

  @follow(mine, @rival_circuit(@days_played + 1))
}

// Sends both marmosets around their circuits.
fn Duel.follow(edit self, mine: Circuit, theirs: Circuit) {
  require mine.who == :player and theirs.who == :rival
  require @days_played < last_day

  claim @days_played == old @days_played + 1 and @woods.continues(old @woods)

  // Each marmoset visits just the stops of its circuit, at just their times.
  spec before = old @woods.visits
  claim follows(visits_by(@woods.visits[before.size..], :player), mine.stops, @days_played)
  claim follows(visits_by(@woods.visits[before.size..], :rival), theirs.stops, @days_played)

  day: Day = @days_played + 1
  var my_next = 0, their_next = 0
  while my_next < mine.stops.size or their_next < theirs.stops.size {
    invariant 0 <= my_next <= mine.stops.size and 0 <= their_next <= theirs.stops.size
    invariant @woods.continues(old @woods)
    invariant every visit in @woods.visits { is_in_range(visit) }
    invariant every visit in @woods.visits { visit.at % 2 == Int(visit.who) }
    invariant follows(visits_by(@woods.visits[before.size..], :player), mine.stops[..my_next], day)
    invariant follows(
      visits_by(@woods.visits[before.size..], :rival),
      theirs.stops[..their_next],
      day,
    )

    if is_sooner(mine.stops.get(my_next), theirs.stops.get(their_next)) {
      stop = mine.stops[my_next]
      @woods.visit(:player, stop.tree, stop.action, sap_tick(:player, day, stop))
      my_next += 1
    } else {
      stop = theirs.stops[their_next]
      @woods.visit(:rival, stop.tree, stop.action, sap_tick(:rival, day, stop))
      their_next += 1
    }
  }

  @days_played = day
}

// Within the same hour the player comes first, since the rival's clock is behind.
fn is_sooner(mine: read Stop?, theirs: read Stop?) -> Bool {
  my_stop = mine else return false
  their_stop = theirs else return true
  my_stop.reaches_sap() <= their_stop.reaches_sap()
}

spec fn follows(visits: [Visit], stops: [Stop], day: Int) -> Bool {
  visits.size == stops.size and every at, visit in visits {
    hour = stops[at].start + (if stops[at].action is :dig { 4 } else { 0 })
    visit.tree == stops[at].tree
      and visit.action == stops[at].action
      and visit.at == 24 * (day - 1) + 2 * (hour - 6) + Int(visit.who)
  }
}
