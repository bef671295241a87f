import random
import ./invented { invent_script, invent_sheet }
import ./model { Model }
import ./samples { at, diary_after, sheet, short }

test "the next call is at least twelve hours after the wrap" {
  late = diary_after([sheet("20:00", [1])])
  expect late.rehearse(short(), sheet("09:59", [2]), :dry) fails :too_little_rest(ClockTime {
    minute: 600,
  })

  expect late.rehearse(short(), sheet("10:00", [2]), :dry).scenes == [2]
}

test "a day off is always allowed, and counts as rest" {
  var diary = diary_after([sheet("23:59", [1, 2])])
  expect diary.earliest_call_on(2) == at("17:19")
  diary.shoot(short(), day_off, :dry)
  expect diary.days[1].work is none and diary.earliest_call_on(3) == at("04:00")
}

test "a scene is in the script, and is shot once" {
  expect diary_after([sheet("08:00", [9])]) fails :no_such_scene(9)
  expect diary_after([sheet("08:00", [1, 1])]) fails :already_shot(1)
  expect diary_after([sheet("08:00", [1]), sheet("08:00", [2, 1])]) fails :already_shot(1)
}

test "a scene needs its actors and its place" {
  expect diary_after([day_off, sheet("05:00", [6])]) fails :actor_away(6, "cy")
  expect diary_after([day_off, day_off, sheet("05:00", [6])]).shot_scenes() == [6]
  expect diary_after(List.filled(6, day_off) + [sheet("08:00", [2])]) fails :place_closed(2, "barn")
}

test "rain stops only outdoor scenes, and a refused day leaves no trace" {
  var diary = Diary()
  expect diary.shoot(short(), sheet("08:00", [1, 3]), :rain) fails :outdoors_in_rain(3)
  expect diary.days.is_empty()
  diary.shoot(short(), sheet("08:00", [1, 2]), :rain)
  expect diary.shot_scenes() == [1, 2]
}

test "a production ends after twenty days, or with its last scene" {
  expect diary_after(List.filled(19, day_off)).tomorrow(short()) == 20
  expect diary_after(List.filled(20, day_off)).tomorrow(short()) is none

  first_days = [sheet("08:00", [1, 2, 3, 8]), sheet("18:00", [4, 5]), day_off]
  expect diary_after(first_days).tomorrow(short()) == 4
  expect diary_after(first_days + [sheet("05:00", [6, 7])]).tomorrow(short()) is none
}

test "a day's bill has the crew, the cast, the driving and the overtime" {
  diary = diary_after([sheet("07:00", [1, 2, 3, 8]), day_off, sheet("08:00", [5])])
  expect diary.days[0].costs == Costs { crew: 1000, cast_working: 110, travel: 60, overtime: 250 }
  expect diary.days[1].costs == Costs { crew: 1000 }
  expect diary.spent().total() == 1420 + 1000 + 1020
  expect diary.spent()
    == Costs { crew: 3000, cast_working: 120, cast_idle: 10, travel: 60, overtime: 250 }
}

test "the diary allows and charges just what a plain model does" (seed: u32) {
  var rng = random.new(seed), diary = Diary(), model = Model {}
  script = invent_script(edit rng)
  expect script.flaw() is none
  while diary.tomorrow(script) is not none {
    sheet_today = if rng.chance(0.04) { day_off } else { invent_sheet(edit rng, script) }
    weather: Weather = if rng.chance(0.3) { :rain } else { :dry }
    expected = model.after(script, sheet_today, weather is :rain)
    diary.shoot(script, sheet_today, weather) catch _ {
      expect expected is none
      continue
    }

    model = expected else panic("the model refuses this day")
    expect diary.spent().total() == model.spent(script)
    for actor in script.actors {
      expect payroll.paid_days(diary.days, actor.id) == model.paid_days(actor.id)
    }
  }
}
