// Schedules that were posted before quotes were stored. Nothing makes one now, but data that has
// them still has to open, and this is what happens to each:
// 1. It's due at once, whenever its night is, so that its quote is stored before another release
//    can change the rules.
// 2. The night's job stores that quote, and is given it again when its night comes.
// 3. Until then, whoever reads it gets the days that are about to be stored.
part of production

const unquoted_due_at = Moment.epoch()

pub fn Production.is_unquoted(self) -> Bool { @posted is not none and @quoted is none }

// Posting the schedule again, for the same night, stores its quote.
pub fn Production.store_missing_quote(edit self, script: Script) {
  posted = @posted else panic("only a posted schedule can lack its quote")
  @post(script, posted.schedule(), posted.shoots_at) catch _ {
    panic("a posted schedule can be shot")
  }
}

fn Posted.unquoted_day(self, script: Script, diary: Diary, sky: Weather) -> Day {
  @schedule().quote_for(script, diary, sky) catch _ { panic("a posted schedule can be shot") }
}
