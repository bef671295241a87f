// The "day out of days": when each actor has worked and waited, and what they've been paid.
import json { Json }
import ./diary { Day, Diary }
import ./payroll
import ./script { Actor, Label, Script }

data ActorLine {
  actor: Label,
  chart: Text,
  paid_days: Int,
  pay: Int,
  scenes_left: Int,
  owed_on_return: Int,  // for the idle days since they last appeared
}

pub data CastReport is Json { cast: List<ActorLine> }

pub fn CastReport.of(script: Script, diary: Diary) -> CastReport {
  CastReport { cast: script.actors.map(actor => ActorLine.of(script, diary, actor)) }
}

fn ActorLine.of(script: Script, diary: Diary, actor: Actor) -> ActorLine {
  claim result.actor == actor.id and result.paid_days == payroll.days_engaged(diary.days, actor.id)
  claim if diary.is_of(script) {
    result.pay == result.paid_days * payroll.rate_of(script, actor.id)
  } by {
    payroll.pay_is_exact(script, diary, actor.id)
  }

  proof payroll.paid_days_are_exact(diary, actor.id)
  scenes_left = diary.scenes_left(script).count(number => script.scene(number).cast.has(actor.id))
  may_return = scenes_left > 0 and diary.tomorrow(script) is not none
  days_owed = if may_return { payroll.days_waiting(diary.days, actor.id) } else { 0 }
  ActorLine {
    actor: actor.id,
    chart: chart(diary.days, actor.id),
    paid_days: payroll.paid_days(diary.days, actor.id),
    pay: payroll.total_pay(diary.days, actor.id),
    scenes_left,
    owed_on_return: days_owed * actor.day_rate,
  }
}

// A letter for each day: W if they worked, H if they were held and paid, and a dot if not paid.
fn chart(days: [Day], actor: Label) -> Text {
  var letters = ""
  for at, day in days {
    wage = day.wages.get(actor) else continue
    letters = letters.pad_end(at - wage.idle_days, '.').pad_end(at, 'H') + "W"
  }

  letters.pad_end(days.size, '.')
}
