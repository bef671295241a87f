import random
import ./diary { CallSheet, day_off }
import ./invented { invent_script, invent_sheet }
import ./planner
import ./script { Change }
import ./samples { diary_after, sheet, short }

fn line_of(diary: Diary, scene: SceneNumber) -> SceneDates {
  list(short(), diary).first_where(line => line.scene == scene) else panic("it's been shot")
}

fn after_days_off(count: Size) -> Diary { diary_after(List.filled(count, day_off)) }

test "a scene's dates leave out the days when its actors are away or its place is closed" {
  expect line_of(Diary(), 6).dates == [3, 4, 5]
  expect line_of(after_days_off(4), 2).dates.first_items(3) == [5, 6, 8]
}

test "the warning grows as the dates run out" {
  expect [0, 3, 4, 5].map(days => line_of(after_days_off(days), 6).warning)
    == [some(Warning.few_dates), some(:few_dates), some(:last_date), some(:no_dates_left)]
}

test "an outdoor scene is warned of at five dates, and an indoor one at three" {
  expect line_of(after_days_off(14), 3).warning is none
  expect line_of(after_days_off(15), 3).warning == :few_dates
  expect line_of(after_days_off(16), 1).warning is none
  expect line_of(after_days_off(17), 1).warning == :few_dates
}

test "a late wrap takes away the next dawn" {
  expect line_of(diary_after([day_off, sheet("18:00", [4])]), 6).dates == [4, 5]
}

test "the ashes can't be shot by day before the night of the fire" {
  ashes = line_of(after_days_off(3), 7)
  expect ashes.dates == [5] and ashes.waits_for == [4, 5]
  expect line_of(after_days_off(4), 7).warning == :no_dates_left
}

// Daylight scenes of these lengths, each of which waits for a change in the one before.
fn run_of_changes(lengths: [Int]) -> Script {
  scenes = List.filled_by(lengths.size, at => {
    Scene { ..short().scenes[0], number: at + 1, light: :day, minutes: lengths[at] }
  })

  changes = List.filled_by(lengths.size - 1, at => {
    Change { id: "cut {at}", scene: at + 1, subject: :actor("al"), what: "A cut.", restore_cost: 1 }
  })

  Script { ..short(), scenes, changes }
}

test "a day on which a scene just fits after its changes is offered, and not if it's a minute over" {
  // Day 1 has 660 minutes of daylight.
  (earlier, over): (List<Int>, Int) = (each([460], [1, 459], [200, 200, 60]), each(0, 1))
  script = run_of_changes(earlier + [200 + over])
  all_at_once = sheet("07:00", script.scenes.map(scene => scene.number))
  if over == 0 {
    expect Diary().rehearse(script, all_at_once, :dry) succeeds
  } else {
    expect Diary().rehearse(script, all_at_once, :dry) fails :misses_light(..)
  }

  expect list(script, Diary()).last()?.dates.first() == 1 + over
}

test "a scene isn't offered before the first date of a change that it waits for" {
  var script = run_of_changes([60, 60])
  script.scenes[0].cast.push("cy")
  expect list(script, Diary())[1].dates.first() == 3
}

test "a stranded scene keeps its dates, and says what to restore" {
  stranded = line_of(diary_after([sheet("08:00", [5])]), 2)
  expect stranded.restore == ["shave"] and stranded.dates.size == 18
}

test "the most pressing warning comes first" {
  expect warnings(short(), after_days_off(3)).map(line => line.scene) == [7, 6]
}

// Each scene has to have been shot on a date that every earlier morning offered for it.
fn expect_dates_were_offered(script: Script, ended: Diary) {
  for days_shot in 0..ended.days.size {
    for line in list(script, ended.as_of(days_shot)) {
      at = ended.days.find_where(day => day.scenes.has(line.scene)) else continue
      expect line.dates.has(at + 1)
    }
  }
}

test "no date is called impossible when the scene can be shot on it" (seed: u32) {
  var rng = random.new(seed), diary = Diary()
  script = invent_script(edit rng)
  while diary.tomorrow(script) is not none {
    sheet_today = if rng.chance(0.02) { day_off } else { invent_sheet(edit rng, script) }
    diary.shoot(script, sheet_today, :dry) catch _ {}
  }

  expect_dates_were_offered(script, diary)
  habits = planner.Habits { usual_minutes: 14 * 60, cuts_it_fine: each(false, true) }
  expect_dates_were_offered(script, planner.finish(script, Diary(), [], habits))
}

test "a scene that waits for nothing is offered tomorrow just if some call would do" (seed: u32) {
  var rng = random.new(seed), diary = Diary()
  script = invent_script(edit rng)
  for _ in 0..15 {
    diary.shoot(script, invent_sheet(edit rng, script), :dry) catch _ {}
  }

  tomorrow = diary.tomorrow(script) else return
  line =
    rng.choice(list(script, diary).filter(each_line => each_line.waits_for.is_empty())) else return
  var can_be_shot = false
  for call in 4 * 60..24 * 60 {
    alone = CallSheet { call, scenes: [line.scene], restore: line.restore }
    _ = diary.rehearse(script, alone, :dry) catch _ { continue }
    can_be_shot = true
    break
  }

  expect line.dates.has(tomorrow) == can_be_shot
}
