import ./samples { at }

fn short_day(day: DayNumber, call: Str, scenes: [SceneNumber]) -> Timetable {
  lay_out(samples.short(), day, at(call), scenes)
}

test "the unit drives from place to place, and back to the base" {
  expect short_day(1, "08:00", [1, 2, 3]) == Timetable {
    call: at("08:00"),
    slots: [
      Slot { scene: 1, start: at("08:00"), end: at("10:00") },
      Slot { scene: 2, start: at("10:10"), end: at("13:10") },
      Slot { scene: 3, start: at("13:30"), end: at("17:30") },
    ],
    wrap: at("18:00"),
    km: 30,
  }
}

test "the unit waits for its light, which comes later or sooner each day" {
  expect short_day(1, "04:00", [6]).slots[0].start == at("06:15")
  expect short_day(11, "04:00", [6]).slots[0].start == at("06:35")
  expect short_day(11, "04:00", [3]).slots[0].start == at("07:20")
  expect short_day(11, "12:00", [8]).slots[0].start == at("16:55")
  expect short_day(11, "12:00", [4]).slots[0].start == at("18:25")
}

test "a scene has to end before its light does" {
  expect short_day(1, "13:30", [3]).slots[0].end == at("18:00")
  expect short_day(1, "13:31", [3]) fails :misses_light(3, :day)
  expect short_day(2, "13:30", [3]) fails :misses_light(3, :day)
  expect short_day(1, "06:16", [6]) fails :misses_light(6, :dawn)
  expect short_day(1, "17:46", [8]) fails :misses_light(8, :dusk)
}

test "a night runs past midnight, until the next dawn" {
  expect short_day(1, "23:59", [4]).wrap == at("29:19")
  expect short_day(1, "23:07", [1, 4]).slots[1].end == at("30:17")
  expect short_day(1, "23:08", [1, 4]) fails :misses_light(4, :night)
}

test "no day is over 14 hours, counting the drive back" {
  expect short_day(1, "09:55", [4]).wrap == at("23:55")
  expect short_day(1, "09:54", [4]) fails :day_too_long(4)
}

test "overtime starts after ten hours, and a begun quarter counts" {
  overtime = ["13:56", "13:55", "13:54", "13:40", "13:39", "09:55"].map(
    call => short_day(1, call, [4]).overtime_quarters()
  )
  expect overtime == [0, 0, 1, 1, 2, 16]
}

test "the best call avoids waiting, unless that would miss an earlier scene's light" {
  expect call_for(samples.short(), 1, [1, 3], at("04:00")) == at("04:30")
  expect call_for(samples.short(), 1, [1, 3], at("09:00")) == at("09:00")
  expect call_for(samples.short(), 1, [6, 8], at("04:00")) == at("06:15")
  expect call_for(samples.short(), 1, [1], at("24:00")) is none
}

test "a scene that needs no light is refused for the day's length, however late it would end" {
  var script = samples.short()
  for edit scene in script.scenes { scene.minutes = 720 }
  expect lay_out(script, 1, at("23:59"), [1, 2]) fails :day_too_long(2)
}
