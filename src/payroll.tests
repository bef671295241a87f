import ./diary { day_off }
import ./samples { diary_after, sheet }

test "two scenes in a day are one paid day" {
  days = diary_after([sheet("08:00", [1, 2])]).days
  expect days[0].wages.get("al") == Wage { idle_days: 0, pay: 100 }
  expect ["al", "bo", "cy"].map(actor => paid_days(days, actor)) == [1, 1, 0]
}

test "idle days are billed when the actor comes back" {
  days = diary_after([sheet("08:00", [1]), day_off, sheet("08:00", [3]), sheet("08:00", [2])]).days
  expect paid_days(days[..3], "al") == 1 and days_waiting(days[..3], "al") == 2
  expect days[3].wages.get("al") == Wage { idle_days: 2, pay: 300 }
  expect days[3].costs.cast_working == 110 and days[3].costs.cast_idle == 200
  expect paid_days(days, "al") == 4 and paid_days(days, "bo") == 2
}

test "nobody is paid before their first appearance, or after their last" {
  days = diary_after([day_off, day_off, sheet("08:00", [1]), day_off, day_off]).days
  expect paid_days(days, "al") == 1 and days.sum(day => day.costs.cast_idle) == 0
}

test "the longest wait is eighteen days" {
  days = diary_after([sheet("08:00", [1])] + List.filled(18, day_off) + [sheet("08:00", [2])]).days
  expect paid_days(days, "al") == 20 and paid_days(days, "bo") == 1
}
