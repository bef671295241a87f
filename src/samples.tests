// Scripts and call sheets for tests to share. Short has eight scenes and round numbers.
import json
import ./clock_time { ClockTime }
import ./diary { CallSheet, Diary }
import ./script {
  Change, DayNumber, Days, Label, Light, Percent, Place, Rates, Scene, SceneNumber, Script, Season,
}

// On day 1 the sun is up from 07:00 to 18:00. The barn burns in scene 4, and Bo shaves in scene 5.
pub const short_json = `
  {
    "title": "Short", "logline": "A barn burns.", "budget": 20000,
    "rates": {"crew_day": 1000, "overtime_quarter_hour": 50, "km": 2, "unshot_eighth": 500},
    "season": {"sunrise": "07:00", "sunset": "18:00", "drift_minutes": 2, "rain_percent": 40},
    "actors": [
      {"id": "al", "name": "Al", "day_rate": 100},
      {"id": "bo", "name": "Bo", "day_rate": 10},
      {"id": "cy", "name": "Cy", "day_rate": 1, "away": [1,2,6,7,8,9,10,11,12,13,14,15,16,17,18,19,20]}
    ],
    "places": [
      {"id": "house", "name": "House", "is_indoors": true, "east_km": 0, "north_km": 0},
      {"id": "barn", "name": "Barn", "is_indoors": true, "east_km": 5, "north_km": 0, "closed": [7]},
      {"id": "field", "name": "Field", "is_indoors": false, "east_km": 5, "north_km": -10}
    ],
    "changes": [
      {"id": "fire", "scene": 4, "subject": {"place": "barn"}, "what": "It burns.", "restore_cost": 3000},
      {"id": "shave", "scene": 5, "subject": {"actor": "bo"}, "what": "Bo shaves.", "restore_cost": 200}
    ],
    "scenes": [
      {"number": 1, "place": "house", "light": "any", "cast": ["al"], "eighths": 8, "minutes": 120, "action": "Al wakes."},
      {"number": 2, "place": "barn", "light": "any", "cast": ["al", "bo"], "eighths": 12, "minutes": 180, "action": "They argue."},
      {"number": 3, "place": "field", "light": "day", "cast": ["bo"], "eighths": 4, "minutes": 240, "action": "Bo runs."},
      {"number": 4, "place": "barn", "light": "night", "cast": ["al"], "eighths": 3, "minutes": 300, "action": "The fire."},
      {"number": 5, "place": "house", "light": "any", "cast": ["bo"], "eighths": 2, "minutes": 60, "action": "Bo shaves."},
      {"number": 6, "place": "field", "light": "dawn", "cast": ["al", "cy"], "eighths": 6, "minutes": 60, "action": "Cy comes."},
      {"number": 7, "place": "barn", "light": "day", "cast": ["bo", "cy"], "eighths": 9, "minutes": 120, "action": "The ashes."},
      {"number": 8, "place": "field", "light": "dusk", "cast": [], "eighths": 1, "minutes": 30, "action": "Sunset."}
    ]
  }
  `

pub fn short() -> Script {
  json.try_decode<Script>(short_json) else panic("that is a script")
}

const low_water_json: Str = embed "low_water.json"

pub fn low_water() -> Script {
  json.try_decode<Script>(low_water_json) else panic("that is a script")
}

// Scenes of an hour and a page, in one indoor place at the base. Each of `events` changes it.
pub fn small_script(lights: [Light], events: [SceneNumber], closed: Days = []) -> Script {
  Script {
    title: "Small",
    logline: "A hall is wrecked.",
    budget: 10_000,
    rates: Rates { crew_day: 1000, overtime_quarter_hour: 0, km: 0, unshot_eighth: 2500 },
    season: Season {
      sunrise: ClockTime(7 * 60),
      sunset: ClockTime(18 * 60),
      drift_minutes: 0,
      rain_percent: 0,
    },
    actors: [],
    places: [Place { id: "hall", name: "Hall", is_indoors: true, east_km: 0, north_km: 0, closed }],
    changes: events.map(scene => Change {
      id: "wreck {scene}",
      scene,
      subject: :place("hall"),
      what: "It's wrecked.",
      restore_cost: 14_000,
    }),
    scenes: List.filled_by(lights.size, at => Scene {
      number: at + 1,
      place: "hall",
      light: lights[at],
      cast: [],
      eighths: 8,
      minutes: 60,
      action: "Something happens.",
    }),
  }
}

pub fn days_after(last: DayNumber) -> Days {
  List.filled_by(20 - last, at => DayNumber(last + at + 1))
}

// The script in a season with this chance of rain on average. At 0 or 100, every day has just that.
pub fn with_rain(take script: Script, percent: Percent) -> Script {
  script.season.rain_percent = percent
  script
}

pub fn at(time: Str) -> Int { (ClockTime.read(time) else panic("that's a time")).minute }

pub fn sheet(call: Str, scenes: [SceneNumber], restore: List<Label> = []) -> CallSheet {
  CallSheet { call: at(call), scenes: copy scenes, restore }
}

// The diary of Short after these dry days.
pub fn diary_after(sheets: [CallSheet]) -> Diary {
  var diary = Diary()
  for each_sheet in sheets { diary.shoot(short(), each_sheet, :dry) }
  diary
}
