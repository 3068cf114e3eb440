// The time that both marmosets share, which counts half hours of daylight and skips the nights.
//
// The player acts on even ticks and the rival on odd ones, so they never reach a hole together.
import ./circuit { Hour, Stop, dawn, dusk }
import ./grove { Marmoset }

pub const last_day = 8
pub const ticks_per_day = 2 * (dusk - dawn)

pub type Day = Int where 1 <= it <= last_day
pub type Tick = Int where 0 <= it <= last_day * ticks_per_day + 1

pub fn tick_at(who: Marmoset, day: Day, hour: Hour) -> Tick {
  lag = match who {
    :player => 0
    :rival => 1
  }

  (day - 1) * ticks_per_day + 2 * (hour - dawn) + lag
}

pub fn sap_tick(who: Marmoset, day: Day, stop: Stop) -> Tick {
  tick_at(who, day, stop.reaches_sap())
}

pub fn day_of(tick: Tick) -> Int { tick / ticks_per_day + 1 }

// The hour is by the clock of whichever marmoset acts on this tick.
pub fn hour_of(tick: Tick) -> Hour { dawn + tick % ticks_per_day / 2 }

pub fn hour_text(hour: Int) -> Text { "{hour.zero_pad(2)}:00" }

pub fn time_of_day(tick: Tick) -> Text {
  minutes = 60 * dawn + 30 * (tick % ticks_per_day)
  "{(minutes / 60).zero_pad(2)}:{(minutes % 60).zero_pad(2)}"
}

expect time_of_day(tick_at(:player, 1, 6)) == "06:00"
expect time_of_day(tick_at(:rival, 8, 17)) == "17:30" and day_of(tick_at(:rival, 8, 17)) == 8
expect tick_at(:player, 1, 18) == tick_at(:player, 2, 6)
