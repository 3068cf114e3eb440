// What `track` draws. Which mark a time gets is tested in tracks.tests.
import ./helpers { after_days, answer_to, on_day_5, type_line }
import ./session { Session }

test "there are no tracks on day 1, but a bad line is still refused" {
  var session = Session.new(2)
  expect answer_to(edit session, each("track", "track b")) == "You have no tracks yet."
  expect answer_to(edit session, "track oak").starts_with("\"oak\" isn't a tree.")
  expect answer_to(edit session, "track b f") == "Track one tree at a time."
}

test "track charts a tree day by day" {
  var session = on_day_5()
  expect answer_to(edit session, "track balsa") == """
      Balsa  07:30 08:30 09:30 10:30 11:30 12:30 13:30 14:30 15:30 16:30 17:30
      Day 1      .     .     .     .     .     .     .     .     .     ?     .
      Day 2      .     ?     ?     ?     ?     ?     ?     ?     X     .     .
      Day 3      .     .     ?     ?     ?     ?     ?     ?     ?     ?     .
      Day 4      .     X     ?     ?     ?     ?     ?     ?     ?     ?     .
    """
  expect answer_to(edit session, "TRACK D") == """
      Dragon 07:30 08:30 09:30 10:30 11:30 12:30 13:30 14:30 15:30 16:30 17:30
      Day 1      ?     ?     ?     ?     ?     ?     ?     ?     ?     ?     ?
      Day 2      ?     ?     ?     ?     ?     ?     X     .     .     .     .
      Day 3      .     .     .     .     ?     ?     ?     ?     ?     ?     ?
      Day 4      ?     ?     ?     X     ?     ?     ?     ?     ?     ?     ?
    """
  expect type_line(edit session, "track d")
    .contains("?\n\n  X the rival drank or ended a dig    . it didn't    ? no telling\n\n")
}

test "track alone sums up the last three days" {
  var session = on_day_5()
  expect type_line(edit session, "track").trim_prefix("\n").cut_text("\n\nYour plan").0 == """
      Tree   07:30 08:30 09:30 10:30 11:30 12:30 13:30 14:30 15:30 16:30 17:30
      Acacia     .     .    .?    .?    .?    .?    .?    .?    .?     .     .
      Balsa      .   1/2     ?     ?     ?     ?     ?     ?   1/1    .?     .
      Cedar      ?     ?     ?     ?     ?     ?     ?     ?     ?     ?     ?
      Dragon    .?    .?    .?   1/2     ?     ?   1/1    .?    .?    .?    .?
      Ebony      .     .   1/3     .    .?    .?    .?    .?    .?     .     .
      Fig        .    .?    .?    .?   1/2   1/2     ?     ?     ?     ?     .
      Guava      ?     ?     ?     ?     ?     ?     ?     ?     ?     ?     ?

      Of the last 3 days:
      1/2  the rival came on 1 of the 2 when you can tell
        .  it came on none
       .?  it stayed away on some, and you can't tell on the rest
        ?  you can't tell on any
    """
}

// The rival was at Balsa at 16:30 on day 1, which no meal of the player's showed.
test "track alone has no plain dot where a recent day is unknown" {
  var session = after_days(2, ["dig a dig b", "dig e f d", "a b d f e"])
  expect answer_to(edit session, "track") == """
      Tree   07:30 08:30 09:30 10:30 11:30 12:30 13:30 14:30 15:30 16:30 17:30
      Acacia     .     .    .?    .?    .?    .?    .?    .?    .?     .     .
      Balsa      .    .?    .?    .?    .?    .?    .?    .?   1/2    .?     .
      Cedar      ?     ?     ?     ?     ?     ?     ?     ?     ?     ?     ?
      Dragon    .?    .?    .?    .?     ?     ?   1/1    .?    .?    .?    .?
      Ebony      .     .   1/3     .    .?    .?    .?    .?    .?     .     .
      Fig        .    .?    .?    .?   1/3    .?    .?    .?    .?    .?     .
      Guava      ?     ?     ?     ?     ?     ?     ?     ?     ?     ?     ?
    """
}

test "track alone has no mixed cell while only one day is recent" {
  var session = after_days(2, ["dig a dig b"])
  summary = answer_to(edit session, "track")
  expect not summary.contains(".?")
  expect summary.lines()[2]
    == "  Balsa      .     .     .     .     .     .     .     .     .     ?     ."
}

test "the charts fit in 80 columns" {
  var session = on_day_5()
  expect type_line(edit session, each("track", "track d")).lines().all(line => line.size <= 80)
}
