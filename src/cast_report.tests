import ./diary { day_off }
import ./samples { diary_after, sheet, short }

test "the chart shows each actor's worked, held and unpaid days" {
  diary =
    diary_after([day_off, sheet("08:00", [1]), day_off, sheet("08:00", [2]), day_off, day_off])
  expect CastReport.of(short(), diary).cast == [
    ActorLine {
      actor: "al",
      chart: ".WHW..",
      paid_days: 3,
      pay: 300,
      scenes_left: 2,
      owed_on_return: 200,
    },
    ActorLine {
      actor: "bo",
      chart: "...W..",
      paid_days: 1,
      pay: 10,
      scenes_left: 3,
      owed_on_return: 20,
    },
    ActorLine {
      actor: "cy",
      chart: "......",
      paid_days: 0,
      pay: 0,
      scenes_left: 2,
      owed_on_return: 0,
    },
  ]
}

test "nothing is owed to an actor who won't be back" {
  out_of_days = diary_after([sheet("08:00", [1])] + List.filled(19, day_off))
  expect CastReport.of(short(), out_of_days).cast[0].owed_on_return == 0

  al_is_done = diary_after([sheet("13:00", [1, 2, 4]), day_off, sheet("05:00", [6]), day_off])
  expect CastReport.of(short(), al_is_done).cast[0].owed_on_return == 0
}
