// Actors are paid for the days that they work, and for the idle days in between. Idle days are
// billed when the actor comes back, since until then they aren't known to be between appearances.
import ./diary { Day }
import ./script { Label, SceneNumber, Script, shooting_days }

pub type IdleDays = Int where 0 <= it < shooting_days

// What an actor is paid on a day when they appear: that day, and the idle ones just before it.
pub data Wage { idle_days: IdleDays, pay: Int }

pub fn Wage.paid_days(self) -> Int { @idle_days + 1 }

// How many days have passed since the actor last appeared, or 0 if they haven't yet.
pub fn days_waiting(days: [Day], actor: Label) -> Int {
  last = days.find_last_where(day => day.wages.has(actor)) else return 0
  days.size - 1 - last
}

// The wages for shooting `scenes` on the day after `days`.
pub fn wages_for(script: Script, days: [Day], scenes: [SceneNumber]) -> Map<Label, Wage> {
  require days.size < shooting_days

  var wages = Map<Label, Wage>()
  for actor in script.actors {
    if not scenes.any(number => script.scene(number).cast.has(actor.id)) { continue }
    idle_days = days_waiting(days, actor.id)
    wages[actor.id] = Wage { idle_days, pay: (idle_days + 1) * actor.day_rate }
  }

  wages
}

pub fn paid_days(days: [Day], actor: Label) -> Int {
  days.sum(day => day.wages.get(actor)?.paid_days() else 0)
}
