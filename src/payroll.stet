// Actors are paid for the days that they work, and for the idle days in between. Idle days are
// billed when the actor comes back, since until then they aren't known to be between appearances.
import ./diary { Day, Diary }
import ./script { Label, SceneNumber, Script, shooting_days }

pub type IdleDays = Int where 0 <= it < shooting_days

// What an actor is paid on a day when they appear: that day, and the idle ones just before it.
pub data Wage { idle_days: IdleDays, pay: Int }

pub fn Wage.paid_days(self) -> Int { @idle_days + 1 }

// How many days have passed since the actor last appeared, or 0 if they haven't yet.
pub fn days_waiting(days: [Day], actor: Label) -> Int {
  last = days.find_last_where(day => day.wages.has(actor)) else return 0
  days.size - 1 - last
}

pub fn covers_each_wait(days: [Day]) -> Bool {
  every at, day in days {
    every actor, wage in day.wages { wage.idle_days == days_waiting(days[..at], actor) }
  }
}

// Just the actors in the scenes have a wage, which is their rate for today and each day's wait.
pub spec fn are_due(
  script: Script,
  days: [Day],
  scenes: [SceneNumber],
  wages: Map<Label, Wage>,
) -> Bool {
  cover(script, scenes, wages) and are_owed(script, days, scenes, wages)
}

spec fn cover(script: Script, scenes: [SceneNumber], wages: Map<Label, Wage>) -> Bool {
  every number in scenes {
    script.scenes.get(number - 1) is some(scene) and every actor in scene.cast { wages.has(actor) }
  }
}

spec fn are_owed(
  script: Script,
  days: [Day],
  scenes: [SceneNumber],
  wages: Map<Label, Wage>,
) -> Bool {
  every actor, wage in wages {
    scenes.any(number => script.scene(number).cast.has(actor))
      and wage.idle_days == days_waiting(days, actor)
      and wage.pay == (wage.idle_days + 1) * script.actor(actor).day_rate
  }
}

// Whether each wage is its actor's rate for each of the days that it covers.
pub spec fn are_at_rate(script: Script, wages: Map<Label, Wage>) -> Bool {
  every actor, wage in wages { wage.pay == (wage.idle_days + 1) * rate_of(script, actor) }
}

pub spec fn rate_of(script: Script, id: Label) -> Int {
  script.actors.first_where(actor => actor.id == id)?.day_rate else 0
}

// The wages for shooting `scenes` on the day after `days`.
pub fn wages_for(script: Script, days: [Day], scenes: [SceneNumber]) -> Map<Label, Wage> {
  require days.size < shooting_days
  claim are_due(script, days, scenes, result)
  claim are_at_rate(script, result)

  var wages = Map<Label, Wage>()
  for at, number in scenes {
    invariant are_owed(script, days, scenes, wages) and cover(script, scenes[..at], wages)

    cast = script.scene(number).cast
    for done, actor in cast {
      invariant are_owed(script, days, scenes, wages) and cover(script, scenes[..at], wages)
      invariant every i in 0..done { wages.has(cast[i]) }

      if wages.has(actor) { continue }
      idle_days = days_waiting(days, actor)
      wages[actor] = Wage { idle_days, pay: (idle_days + 1) * script.actor(actor).day_rate }
    }
  }

  wages
}

pub fn paid_days(days: [Day], actor: Label) -> Int {
  days.sum(day => day.wages.get(actor)?.paid_days() else 0)
}

// In any diary, an actor has been paid for just the days from their first appearance to their last.
pub proof fn paid_days_are_exact(diary: Diary, actor: Label) {
  claim paid_days(diary.days, actor) == days_engaged(diary.days, actor)

  exact_so_far(diary.days, actor, diary.days.size)
}

pub fn total_pay(days: [Day], actor: Label) -> Int {
  days.sum(day => day.wages.get(actor)?.pay else 0)
}

// Those days are all that they've been paid for, and each was at their rate.
pub proof fn pay_is_exact(script: Script, diary: Diary, actor: Label) {
  require diary.is_of(script)
  claim total_pay(diary.days, actor) == days_engaged(diary.days, actor) * rate_of(script, actor)

  paid_days_are_exact(diary, actor)
  at_rate_so_far(script, diary.days, actor, diary.days.size)
}

pub spec fn days_engaged(days: [Day], actor: Label) -> Int {
  first = days.find_where(day => day.wages.has(actor)) else return 0
  last = days.find_last_where(day => day.wages.has(actor)) else return 0
  last - first + 1
}

proof fn exact_so_far(days: [Day], actor: Label, count: Size) {
  require count <= days.size <= shooting_days, covers_each_wait(days)
  claim days[..count].sum(day => day.wages.get(actor)?.paid_days() else 0)
    == days_engaged(days[..count], actor)

  if count > 0 { exact_so_far(days, actor, count - 1) }
}

proof fn at_rate_so_far(script: Script, days: [Day], actor: Label, count: Size) {
  require count <= days.size, every day in days { are_at_rate(script, day.wages) }
  claim days[..count].sum(day => day.wages.get(actor)?.pay else 0)
    == days[..count].sum(day => day.wages.get(actor)?.paid_days() else 0) * rate_of(script, actor)

  if count > 0 { at_rate_so_far(script, days, actor, count - 1) }
}
