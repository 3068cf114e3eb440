// A plain model of what the player should be told. It lets the sap drip in, half an hour at a time,
// and watches the rival directly, where the game has to work that out from the size of a meal.
// whole_duels.tests compares the two.
import ./circuit { Stop }
import ./grove { Flow, Grove, Tree }

const two_days = 48  // This is in half hours of daylight.

// Half hours count from midnight, so 06:00 is 12.
data Time { day: Int, half_hour: Int }

fn Time.clock(self) -> Text {
  "{(@half_hour / 2).zero_pad(2)}:{if @half_hour % 2 == 0 { "00" } else { "30" }}"
}

fn Time.date(self) -> Text { "day {@day} {@clock()}" }

fn Time.seen_from(self, today: Int) -> Text {
  if @day == today { return "at {@clock()}" }
  if @day == today - 1 { "at {@clock()} yesterday" } else { "at {@clock()} on day {@day}" }
}

// What's true of a tree's hole.
data Hole {
  flow: Flow,
  level: Int? = none,  // This is none while there's no hole.
  idle: Int = 0,       // The half hours since either marmoset emptied the hole.
}

fn Hole.is_full(self) -> Bool { @level == Int(@flow.capacity) }

fn Hole.empty(edit self) {
  @level = 0
  @idle = 0
}

fn Hole.drip(edit self) {
  @level = @level.map(level => min(level + @flow.rate, @flow.capacity))
  @idle += 1
  if @idle > two_days { @level = none }
}

// What the player believes of a hole: that the rival never comes, and that it never heals.
data Belief {
  level: Int? = none,  // This is none while the player knows of no hole.
  neglected: Int = 0,  // The half hours since the player emptied the hole.
}

fn Belief.drip(edit self, flow: Flow) {
  @level = @level.map(level => min(level + flow.rate, flow.capacity))
  @neglected += 1
}

// Returns what a timetable says of a stop.
fn Belief.promise(self, stop: Stop) -> Text {
  is_marked = @neglected > two_days
  if stop.action is :drink {
    level = @level else return "look for a hole, though you know of none"
    return "expect {drops(level)}{if is_marked { ", if it hasn't healed" } else { "" }}"
  }

  dig = "dig until {sap_hour(stop)}:00"
  if @level is none { return dig }
  if is_marked { "{dig}, in case it has healed" } else { "{dig}, though there's a hole already" }
}

// What has happened at a tree since the player's last stop there, for the next one to show.
data Traces {
  robbed: Time? = none,            // The rival's latest visit, unless the hole has healed since.
  deed: Text = "",                 // What the player will be told that the rival did then.
  quiet: List<Time> = [],          // The half hours that a meal will show to have been quiet.
  quiet_if_bare: List<Time> = [],  // The same, if there's no hole.
  chances: List<Time> = [],        // All of the rival's turns.
}

// A full hole remembers only as much as it took to fill, and bare bark only two days.
fn Traces.stay_quiet(edit self, now: Time, hole: Hole) {
  @quiet.push(now)
  if hole.is_full() { @quiet.remove(0) }

  @quiet_if_bare.push(now)
  if @quiet_if_bare.size > two_days { @quiet_if_bare.remove(0) }
}

// What the player has been shown of a tree, for the notes and the charts.
data Record {
  last_visit: Text = "never",
  sightings: List<Text> = [],
  marks: Map<Time, Text> = Map(),
}

fn Record.mark(self, tree: Tree, then: Time) -> Text {
  (first, last) = match tree {
    :cedar | :dragon | :guava => (7, 17)
    :balsa | :fig => (8, 16)
    :acacia | :ebony => (9, 15)
  }

  @marks.get(then) else if first <= then.half_hour / 2 <= last { "?" } else { "." }
}

data Spot {
  hole: Hole,
  belief: Belief = Belief {},
  traces: Traces = Traces {},
  record: Record = Record {},
}

fn Spot.pass_half_hour(edit self, now: Time) {
  if now.half_hour % 2 == 1 { @traces.chances.push(now) }
  @traces.stay_quiet(now, @hole)
  @hole.drip()
  @belief.drip(@hole.flow)
  if @hole.level is none { @traces.robbed = none }
}

fn Spot.rival_comes(edit self, stop: Stop, now: Time) {
  if @hole.level is none and stop.action is :drink { return }

  may_have_dug = @hole.level is none or @belief.neglected > two_days
  @traces.deed = if may_have_dug { "was here" } else { "drank" }
  @traces.robbed = now
  @traces.quiet.clear()
  @traces.quiet_if_bare.clear()
  @hole.empty()
}

// Returns what the player is told.
fn Spot.player_comes(edit self, stop: Stop, now: Time) -> Text {
  quiet = if @hole.level is none { @traces.quiet_if_bare } else { @traces.quiet }
  for then in quiet { @record.marks[then] = "." }

  if @hole.level is none and stop.action is :drink {
    @traces = Traces {}
    @record.last_visit = "{now.date()}, no hole"
    return if @belief.level.take() is none { "No hole." } else { "No hole. It has healed over." }
  }

  told = @describe(stop.tree, now.day)
  if @traces.robbed is some(then) and not @hole.is_full() {
    @record.sightings.push(then.date())
    @record.marks[then] = "X"
  }

  @hole.empty()
  @belief = Belief { level: 0 }
  @traces = Traces {}
  @record.last_visit = now.date()
  told
}

fn Spot.describe(self, tree: Tree, today: Int) -> Text {
  level = @hole.level else return "Your hole is dug, and begins to fill."
  if @hole.is_full() {
    if @belief.level is none {
      return "The rival has dug here! {drops(level)}, a full hole."
    }

    if @traces.chances.all(then => @record.mark(tree, then) == ".") {
      return "{drops(level)}, untouched since your last visit."
    }

    if @belief.neglected > two_days {
      return "{drops(level)}. It's full, but the rival has been here since you."
    }

    return "{drops(level)}. It's full, so no telling who came."
  }

  then = @traces.robbed else return "{drops(level)}, untouched since your last visit."
  match @belief.level {
    some(hoped) =>
      "Only {level} of {hoped} drops! The rival {@traces.deed} {then.seen_from(today)}."
    none => "The rival's hole! {drops(level)}, so it was here {then.seen_from(today)}."
  }
}

pub type Referee {
  spots: List<Spot>,
  day: Int = 1,
  score: Int = 0,
  yesterdays_visits: List<(Tree, Int)> = [],
}

pub fn Referee.new(grove: Grove) -> Referee {
  Referee { spots: Tree.all.map(tree => Spot { hole: Hole { flow: grove.flow(tree) } }) }
}

// Plays a day, and returns the evening's report.
pub fn Referee.play(edit self, mine: [Stop], theirs: [Stop]) -> Text {
  var report = "How day {@day} went:"
  @yesterdays_visits.clear()
  for half_hour in 12..36 {
    now = Time { day: @day, half_hour }
    for stop in mine.filter(stop => half_hour == 2 * sap_hour(stop)) {
      edit spot = @spots[Int(stop.tree)]
      @score += spot.hole.level else 0
      report.add("\n  {now.clock()}  {stop.tree.title.pad_end(6)}  {spot.player_comes(stop, now)}")
      if spot.hole.level is not none { @yesterdays_visits.push((stop.tree, sap_hour(stop))) }
    }

    for stop in theirs.filter(stop => half_hour == 2 * sap_hour(stop) + 1) {
      @spots[Int(stop.tree)].rival_comes(stop, now)
    }

    for edit spot in @spots { spot.pass_half_hour(now) }
  }

  @day += 1
  if mine.is_empty() { "You doze in your nest all day." } else { report }
}

// Returns what a plan's timetable should say of each stop, in order, each with its warnings.
pub fn Referee.promises(self, mine: [Stop]) -> List<Text> {
  var beliefs = @spots.map(spot => spot.belief), promises = List<Text>()
  for hour in 6..18 {
    for stop in mine.filter(stop => hour == sap_hour(stop)) {
      edit belief = beliefs[Int(stop.tree)]
      promises.push(
        "  {stop.start.zero_pad(2)}:00  {stop.tree.title.pad_end(6)}  {belief.promise(stop)}"
      )
      if stop.action is :drink {
        level = belief.level else continue
        promises.append(@warnings(stop, level))
      }

      belief.level = 0
      if stop.action is :dig or belief.neglected <= two_days { belief.neglected = 0 }
    }

    for index, spot in @spots {
      beliefs[index].drip(spot.hole.flow)
      beliefs[index].drip(spot.hole.flow)
    }
  }

  promises
}

// Returns the last words of a plan's timetable.
pub fn Referee.ending(self, mine: [Stop]) -> Text {
  if mine.is_empty() { return "You'd stay in your nest all day." }

  drinks = mine.filter(stop => stop.action is :drink)
  count = drinks.count(stop => @yesterdays_visits.has((stop.tree, stop.start)))
  if count == 0 { return "  home" }
  "  home\n  You repeat {count} of yesterday's visits. The rival may have noticed."
}

fn Referee.warnings(self, drink: Stop, expected: Int) -> List<Text> {
  var warnings = List<Text>(), robbed = Hole { flow: @spots[Int(drink.tree)].hole.flow, level: 0 }
  for hour in reverse 7..drink.start {
    robbed.drip()
    if @if_rival_comes(drink.tree, hour) is some(words) {
      if robbed.level is some(left) and left < expected {
        warnings.push("                 only {left} {words}")
      }

      break
    }

    robbed.drip()
  }

  if @if_rival_comes(drink.tree, drink.start) is some(words) {
    warnings.push("                 just ahead {words}")
  }

  warnings
}

fn Referee.if_rival_comes(self, tree: Tree, hour: Int) -> Text? {
  days = @recent_days()
  seen_on = try days.first_where(day => @mark(tree, day, hour) == "X")
  "if the rival comes at {hour.zero_pad(2)}:30, as on day {seen_on}"
}

pub fn Referee.heading(self) -> Text { "=== Day {@day} of 8. You've drunk {drops(@score)}. ===" }

pub fn Referee.has_notes(self) -> Bool { @spots.any(spot => spot.record.last_visit != "never") }

pub fn Referee.notes(self) -> Text {
  width = if @spots.any(spot => spot.record.last_visit.ends_with("no hole")) { 22 } else { 17 }
  var notes = "  Tree    {"Your last visit".pad_end(width)}The rival's latest known visits"
  for tree in Tree.all {
    record = @spots[Int(tree)].record
    latest = record.sightings[max(record.sightings.size - 3, 0)..].join(", ")
    notes.add("\n  {tree.title.pad_end(8)}{record.last_visit.pad_end(width)}{latest}".trim_end())
  }

  notes
}

const columns = "07:30 08:30 09:30 10:30 11:30 12:30 13:30 14:30 15:30 16:30 17:30"

pub fn Referee.chart(self, tree: Tree) -> Text {
  var chart = "  {tree.title.pad_end(7)}{columns}"
  for day in 1..@day {
    chart.add("\n  Day {day} ")
    for hour in 7..=17 { chart.add("     {@mark(tree, day, hour)}") }
  }

  chart
}

pub fn Referee.summary(self) -> Text {
  var summary = "  Tree   {columns}"
  for tree in Tree.all {
    summary.add("\n  {tree.title.pad_end(6)}")
    for hour in 7..=17 {
      marks = @recent_days().map(day => @mark(tree, day, hour)).join("")
      cell: Text = if marks.contains("X") {
        "{marks.count("X")}/{marks.size - marks.count("?")}"
      } else if not marks.contains("?") {
        "."
      } else if not marks.contains(".") {
        "?"
      } else {
        ".?"
      }

      summary.add(cell.pad_start(6))
    }
  }

  summary
}

// The latest comes first.
fn Referee.recent_days(self) -> List<Int> { [@day - 1, @day - 2, @day - 3].filter(day => day >= 1) }

fn Referee.mark(self, tree: Tree, day: Int, hour: Int) -> Text {
  @spots[Int(tree)].record.mark(tree, Time { day, half_hour: 2 * hour + 1 })
}

fn sap_hour(stop: Stop) -> Int {
  if stop.action is :dig { stop.start + 4 } else { stop.start }
}

fn drops(count: Int) -> Text {
  if count == 1 { "1 drop" } else { "{count.with_commas()} drops" }
}
