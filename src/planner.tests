import random
import ./invented { invent_script }
import ./script { Actor, Change, Scene }
import ./samples { diary_after, low_water, sheet, short }

// A test that calls this runs for both kinds of director.
fn either_way(usual_minutes: Int) -> Habits {
  Habits { usual_minutes, cuts_it_fine: each(false, true) }
}

test "the planner finishes a script, and strands nothing that it needn't" {
  done = finish(short(), Diary(), [], either_way(600))
  expect done.scenes_left(short()).is_empty() and done.days.size <= 5
  expect done.spent().restoration == 0
}

test "it keeps indoors on wet days" {
  done = finish(short(), Diary(), [1, 2, 3], either_way(600))
  expect done.scenes_left(short()).is_empty()
  expect done.days[..3].all(day => day.weather is :rain)
}

test "it pays to restore a look that's gone" {
  expect finish(short(), diary_after([sheet("18:00", [4])]), [], either_way(600))
      .spent().restoration
    == 3000
}

test "it leaves only the scenes that have no dates" {
  done = finish(short(), diary_after(List.filled(5, day_off)), [], either_way(600))
  expect done.scenes_left(short()) == [6, 7]
}

test "Low Water can be finished in the twenty days" {
  expect finish(low_water(), Diary(), [], either_way(600)).scenes_left(low_water()).is_empty()
}

test "it shoots a run of changes in one day, in the story's order" {
  scenes = List.filled_by(6, at => Scene {
    ..short().scenes[0],
    number: at + 1,
    place: if at % 2 == 0 { "house" } else { "barn" },
    minutes: 30,
  })

  changes = List.filled_by(5, at => {
    Change { id: "cut {at}", scene: at + 1, subject: :actor("al"), what: "A cut.", restore_cost: 1 }
  })

  done = finish(Script { ..short(), scenes, changes }, Diary(), [], either_way(600))
  expect done.days.size == 1 and done.shot_scenes() == [1, 2, 3, 4, 5, 6]
}

// Without changes, a scene's possible dates are exact, so a trainee could always shoot this scene.
test "it never gives up the scene whose dry dates run out first" (seed: u32) {
  var rng = random.new(seed)
  var script = Script { ..invent_script(edit rng), changes: [] }
  all_days = List.filled_by(20, at => DayNumber(at + 1))
  visits = List.filled_by(rng.between(1, 2), _ => rng.between(1, 4))
  away = all_days.filter(day => not visits.has(day))
  script.actors.push(Actor { id: "guest", name: "Guest", day_rate: 1, away })
  script.scenes[rng.below(script.scenes.size)].cast.push("guest")
  wet_days = all_days.filter(_ => rng.chance(0.3))

  last_dates = scene_dates.list(script, Diary()).filter_map(line => {
    last = try line.dates.last_where(day => not (line.is_outdoors and wet_days.has(day)))
    (last, line.scene)
  })

  (soonest, pressed) = last_dates.min() else return
  if last_dates.count(((last, _)) => last == soonest) > 1 { return }
  expect finish(script, Diary(), wet_days, either_way(each(600, 660, 720)))
    .shot_scenes()
    .has(pressed)
}
