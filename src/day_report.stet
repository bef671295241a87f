// A day as a trainee reads it, whether it has been shot or only quoted.
import json { Json }
import ./clock_time { ClockTime }
import ./continuity
import ./costs { Bill }
import ./diary { Day, Weather }
import ./script { Label, SceneNumber, Script }

// Writes eighths as the trade does, as in "3 5/8".
pub fn pages(eighths: Int) -> Text {
  match (eighths / 8, eighths % 8) {
    (whole, 0) => "{whole}"
    (0, part) => "{part}/8"
    (whole, part) => "{whole} {part}/8"
  }
}

expect [0, 3, 16, 29].map(eighths => pages(eighths)) == ["0", "3/8", "2", "3 5/8"]

data SceneLine { scene: SceneNumber, start: ClockTime, end: ClockTime, place: Label, action: Text }
data WageLine { actor: Label, idle_days: Int, pay: Int }

// `strands` has the scenes that still need the old look.
data ChangeLine { change: Label, what: Text, strands: List<SceneNumber>, restore_cost: Int }

pub data DayReport is Json {
  day: Int,
  weather: Weather,
  call: ClockTime?,
  wrap: ClockTime?,
  pages: Text,
  scenes: List<SceneLine>,
  changes: List<ChangeLine>,
  restored: List<Label>,
  wages: List<WageLine>,
  costs: Bill,
}

// Reports the day at this position in a diary's days.
pub fn DayReport.at(script: Script, days: [Day], at: Int) -> DayReport {
  DayReport.of(script, days[..at], days[at])
}

pub fn DayReport.of(script: Script, days_before: [Day], day: Day) -> DayReport {
  claim result.costs.items.value == day.costs and result.costs.total == day.costs.exact_total()

  DayReport {
    day: days_before.size + 1,
    weather: day.weather,
    call: day.work.map(work => ClockTime(work.call)),
    wrap: day.work.map(work => ClockTime(work.wrap)),
    pages: pages(script.eighths_in(day.scenes)),
    scenes: scene_lines(script, day),
    changes: change_lines(script, days_before, day),
    restored: day.restored,
    wages: day.wages.map((actor, wage) => WageLine {
      actor,
      idle_days: wage.idle_days,
      pay: wage.pay,
    }),
    costs: Bill.of(day.costs),
  }
}

fn scene_lines(script: Script, day: Day) -> List<SceneLine> {
  work = day.work else return []
  work.slots.map(slot => {
    scene = script.scene(slot.scene)
    (start, end) = (ClockTime(slot.start), ClockTime(slot.end))
    SceneLine { scene: slot.scene, start, end, place: scene.place, action: scene.action }
  })
}

fn change_lines(script: Script, days_before: [Day], day: Day) -> List<ChangeLine> {
  shot = days_before.flat_map(earlier => earlier.scenes) + day.scenes
  script.changes.filter(change => day.scenes.has(change.scene)).map(change => {
    strands = script.scenes
      .filter(scene => continuity.needs_old_look(scene, change) and not shot.has(scene.number))
      .map(scene => scene.number)
    ChangeLine { change: change.id, what: change.what, strands, restore_cost: change.restore_cost }
  })
}
