// A plain model of what the player should be told. It lets the sap drip in, half an hour at a time,
// and watches the rival directly, where the game has to work that out from the size of a meal.
import ./circuit { Stop }
import ./grove { Flow, Grove, Tree }

const two_days = 48  // This is in half hours of daylight.

// Half hours count from midnight, so 06:00 is 12.
data Time { day: Int, half_hour: Int }

fn Time.clock(self) -> Text {
  "{(@half_hour / 2).zero_pad(2)}:{if @half_hour % 2 == 0 { "00" } else { "30" }}"
}

fn Time.date(self) -> Text { "day {@day} {@clock()}" }

fn Time.seen_from(self, today: Int) -> Text {
  if @day == today { return "at {@clock()}" }
  if @day == today - 1 { "at {@clock()} yesterday" } else { "at {@clock()} on day {@day}" }
}

data Spot {
  flow: Flow,
  level: Int? = none,  // This is none while there's no hole.
  idle: Int = 0,       // The half hours since either marmoset emptied the hole.
  // This is the level if the rival never came and the hole never healed, while the player knows it.
  believed: Int? = none,
  neglected: Int = 0,    // The half hours since the player emptied the hole.
  robbed: Time? = none,  // The rival's latest visit, if the player hasn't been back since.
  deed: Text = "",       // What the player will be told that the rival did then.
  last_visit: Text = "never",
  sightings: List<Text> = [],
  marks: Map<Time, Text> = Map(),  // What the player's visits have shown.
  // The half hours that the player's next visit will show to have been quiet.
  quiet: List<Time> = [],
  quiet_if_bare: List<Time> = [],  // The same, if that visit finds no hole.
  chances: List<Time> = [],        // The rival's turns since the player emptied the hole.
}

// A full hole remembers only as much as it took to fill, and bare bark only two days.
fn Spot.stay_quiet(edit self, now: Time) {
  @quiet.push(now)
  if @level == Int(@flow.capacity) { @quiet.remove(0) }

  @quiet_if_bare.push(now)
  if @quiet_if_bare.size > two_days { @quiet_if_bare.remove(0) }
}

fn Spot.mark(self, tree: Tree, then: Time) -> Text {
  (first, last) = match tree {
    :cedar | :dragon | :guava => (7, 17)
    :balsa | :fig => (8, 16)
    :acacia | :ebony => (9, 15)
  }

  @marks.get(then) else if first <= then.half_hour / 2 <= last { "?" } else { "." }
}

fn Spot.drip(edit self) {
  @level = @level.map(level => min(level + @flow.rate, @flow.capacity))
  @believed = @believed.map(level => min(level + @flow.rate, @flow.capacity))
  @neglected += 1
  @idle += 1
  if @idle > two_days {
    @level = none
    @robbed = none
  }
}

fn Spot.rival_comes(edit self, stop: Stop, now: Time) {
  if @level is none and stop.action is :drink { return }
  @deed = if @level is none or @neglected > two_days { "was here" } else { "drank" }
  @level = 0
  @idle = 0
  @robbed = now
  @quiet.clear()
  @quiet_if_bare.clear()
}

// Returns what the player is told.
fn Spot.player_comes(edit self, stop: Stop, now: Time) -> Text {
  shown = if @level is none { @quiet_if_bare } else { @quiet }
  for then in shown { @marks[then] = "." }
  @quiet.clear()
  @quiet_if_bare.clear()

  if @level is none and stop.action is :drink {
    @last_visit = "{now.date()}, no hole"
    return if @believed.take() is none { "No hole." } else { "No hole. It has healed over." }
  }

  told = @describe(stop.tree, now.day)
  if @robbed is some(then) and @level != Int(@flow.capacity) {
    @sightings.push(then.date())
    @marks[then] = "X"
  }

  @level = 0
  @idle = 0
  @believed = 0
  @neglected = 0
  @chances.clear()
  @robbed = none
  @last_visit = now.date()
  told
}

fn Spot.describe(self, tree: Tree, today: Int) -> Text {
  level = @level else return "Your hole is dug, and begins to fill."
  if level == @flow.capacity {
    if @believed is none {
      return "The rival has dug here! {drops(level)}, a full hole."
    }

    if @chances.all(then => @mark(tree, then) == ".") {
      return "{drops(level)}, untouched since your last visit."
    }

    if @neglected > two_days {
      return "{drops(level)}. It's full, but the rival has been here since you."
    }

    return "{drops(level)}. It's full, so no telling who came."
  }

  then = @robbed else return "{drops(level)}, untouched since your last visit."
  match @believed {
    some(hoped) => "Only {level} of {hoped} drops! The rival {@deed} {then.seen_from(today)}."
    none => "The rival's hole! {drops(level)}, so it was here {then.seen_from(today)}."
  }
}

fn Spot.promise(self, stop: Stop) -> Text {
  is_marked = @neglected > two_days
  if stop.action is :drink {
    level = @believed else return "look for a hole, though you know of none"
    return "expect {drops(level)}{if is_marked { ", if it hasn't healed" } else { "" }}"
  }

  dig = "dig until {sap_hour(stop)}:00"
  if @believed is none { return dig }
  if is_marked { "{dig}, in case it has healed" } else { "{dig}, though there's a hole already" }
}

pub type Referee {
  spots: List<Spot>,
  day: Int = 1,
  score: Int = 0,
  yesterdays_visits: List<(Tree, Int)> = [],
}

pub fn Referee.new(grove: Grove) -> Referee {
  Referee { spots: Tree.all.map(tree => Spot { flow: grove.flow(tree) }) }
}

// Plays a day, and returns the evening's report.
pub fn Referee.play(edit self, mine: [Stop], theirs: [Stop]) -> Text {
  var report = "How day {@day} went:"
  @yesterdays_visits.clear()
  for half_hour in 12..36 {
    now = Time { day: @day, half_hour }
    for stop in mine.filter(stop => half_hour == 2 * sap_hour(stop)) {
      edit spot = @spots[Int(stop.tree)]
      @score += spot.level else 0
      report.add("\n  {now.clock()}  {stop.tree.title.pad_end(6)}  {spot.player_comes(stop, now)}")
      if spot.level is not none { @yesterdays_visits.push((stop.tree, sap_hour(stop))) }
    }

    for stop in theirs.filter(stop => half_hour == 2 * sap_hour(stop) + 1) {
      @spots[Int(stop.tree)].rival_comes(stop, now)
    }

    for edit spot in @spots {
      if half_hour % 2 == 1 { spot.chances.push(now) }
      spot.stay_quiet(now)
      spot.drip()
    }
  }

  @day += 1
  if mine.is_empty() { "You doze in your nest all day." } else { report }
}

// Returns what a plan's timetable should say of each stop, in order, each with its warnings.
pub fn Referee.promises(self, mine: [Stop]) -> List<Text> {
  var spots = copy @spots, promises = List<Text>()
  for hour in 6..18 {
    for stop in mine.filter(stop => hour == sap_hour(stop)) {
      edit spot = spots[Int(stop.tree)]
      promises.push(
        "  {stop.start.zero_pad(2)}:00  {stop.tree.title.pad_end(6)}  {spot.promise(stop)}"
      )
      if stop.action is :drink {
        level = spot.believed else continue
        promises.append(@warnings(stop, level))
      }

      spot.believed = 0
      if stop.action is :dig or spot.neglected <= two_days { spot.neglected = 0 }
    }

    for edit spot in spots {
      spot.drip()
      spot.drip()
    }
  }

  promises
}

// Returns the last words of a plan's timetable.
pub fn Referee.ending(self, mine: [Stop]) -> Text {
  if mine.is_empty() { return "You'd stay in your nest all day." }

  drinks = mine.filter(stop => stop.action is :drink)
  count = drinks.count(stop => @yesterdays_visits.has((stop.tree, stop.start)))
  if count == 0 { return "  home" }
  "  home\n  You repeat {count} of yesterday's visits. The rival may have noticed."
}

fn Referee.warnings(self, drink: Stop, expected: Int) -> List<Text> {
  var warnings = List<Text>(), robbed = Spot { flow: @spots[Int(drink.tree)].flow, level: 0 }
  for hour in reverse 7..drink.start {
    robbed.drip()
    if @if_rival_comes(drink.tree, hour) is some(words) {
      if robbed.level is some(left) and left < expected {
        warnings.push("                 only {left} {words}")
      }

      break
    }

    robbed.drip()
  }

  if @if_rival_comes(drink.tree, drink.start) is some(words) {
    warnings.push("                 just ahead {words}")
  }

  warnings
}

fn Referee.if_rival_comes(self, tree: Tree, hour: Int) -> Text? {
  days = @recent_days()
  seen_on = try days.first_where(day => @mark(tree, day, hour) == "X")
  "if the rival comes at {hour.zero_pad(2)}:30, as on day {seen_on}"
}

pub fn Referee.heading(self) -> Text { "=== Day {@day} of 8. You've drunk {drops(@score)}. ===" }

pub fn Referee.has_notes(self) -> Bool { @spots.any(spot => spot.last_visit != "never") }

pub fn Referee.notes(self) -> Text {
  width = if @spots.any(spot => spot.last_visit.ends_with("no hole")) { 22 } else { 17 }
  var notes = "  Tree    {"Your last visit".pad_end(width)}The rival's latest known visits"
  for tree in Tree.all {
    spot = @spots[Int(tree)]
    latest = spot.sightings[max(spot.sightings.size - 3, 0)..].join(", ")
    notes.add("\n  {tree.title.pad_end(8)}{spot.last_visit.pad_end(width)}{latest}".trim_end())
  }

  notes
}

const columns = "07:30 08:30 09:30 10:30 11:30 12:30 13:30 14:30 15:30 16:30 17:30"

pub fn Referee.chart(self, tree: Tree) -> Text {
  var chart = "  {tree.title.pad_end(7)}{columns}"
  for day in 1..@day {
    chart.add("\n  Day {day} ")
    for hour in 7..=17 { chart.add("     {@mark(tree, day, hour)}") }
  }

  chart
}

pub fn Referee.summary(self) -> Text {
  var summary = "  Tree   {columns}"
  for tree in Tree.all {
    summary.add("\n  {tree.title.pad_end(6)}")
    for hour in 7..=17 {
      marks = @recent_days().map(day => @mark(tree, day, hour)).join("")
      cell: Text = if marks.contains("X") {
        "{marks.count("X")}/{marks.size - marks.count("?")}"
      } else if not marks.contains("?") {
        "."
      } else if not marks.contains(".") {
        "?"
      } else {
        ".?"
      }

      summary.add(cell.pad_start(6))
    }
  }

  summary
}

// The latest comes first.
fn Referee.recent_days(self) -> List<Int> { [@day - 1, @day - 2, @day - 3].filter(day => day >= 1) }

fn Referee.mark(self, tree: Tree, day: Int, hour: Int) -> Text {
  @spots[Int(tree)].mark(tree, Time { day, half_hour: 2 * hour + 1 })
}

fn sap_hour(stop: Stop) -> Int {
  if stop.action is :dig { stop.start + 4 } else { stop.start }
}

fn drops(count: Int) -> Text {
  if count == 1 { "1 drop" } else { "{count.with_commas()} drops" }
}
