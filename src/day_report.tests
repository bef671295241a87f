import ./diary { day_off }
import ./samples { diary_after, sheet, short }

test "a day's report has its hours, scenes, changes, wages and bill" {
  days = diary_after([
    sheet("08:00", [1]),
    sheet("08:00", [5]),
    day_off,
    sheet("12:00", [3, 4], ["shave"]),
  ]).days
  expected = `
    {
      "day": 4, "weather": "dry", "call": "12:00", "wrap": "23:49", "pages": "7/8",
      "scenes": [
        {"scene": 3, "start": "12:30", "end": "16:30", "place": "field", "action": "Bo runs."},
        {"scene": 4, "start": "18:39", "end": "23:39", "place": "barn", "action": "The fire."}
      ],
      "changes": [{"change": "fire", "what": "It burns.", "strands": [2], "restore_cost": 3000}],
      "restored": ["shave"],
      "wages": [
        {"actor": "bo", "idle_days": 1, "pay": 20},
        {"actor": "al", "idle_days": 2, "pay": 300}
      ],
      "costs": {
        "crew": 1000, "cast_working": 110, "cast_idle": 210, "travel": 60, "overtime": 400,
        "restoration": 200, "total": 1980
      }
    }
    `

  expect DayReport.at(short(), days, 3) == json.decode_strict<DayReport>(expected)
}

test "a change strands only the scenes that haven't been shot" {
  days = diary_after([sheet("08:00", [2]), sheet("08:00", [5])]).days
  expect DayReport.at(short(), days, 1).changes.map(line => line.strands) == [[3]]
}

test "a wet day off has no hours, and costs only the crew" {
  report = DayReport.of(short(), [], diary_after([]).rehearse(short(), day_off, :rain))
  expect json.encode(report).starts_with(`{"day":1,"weather":"rain","pages":"0","scenes":[]`)
  expect report.costs.total == 1000
}
