// A call sheet as a trainee writes it, in a schedule or on a board.
import json { Json }
import ./clock_time { ClockTime, minutes_per_day }
import ./diary { CallSheet, ChangeList, SceneList }
import ./schedule { Schedule }
import ./timetable { first_call }

pub type CallTime = ClockTime
  where first_call <= it.minute < minutes_per_day, "must be from 04:00 to 23:59"

pub data WrittenSheet is Json {
  call: CallTime = ClockTime(8 * 60),
  scenes: SceneList,
  restore: ChangeList = [],
}

pub fn WrittenSheet.of(sheet: CallSheet) -> WrittenSheet {
  claim result.call_sheet() == sheet

  WrittenSheet { call: ClockTime(sheet.call), scenes: sheet.scenes, restore: sheet.restore }
}

pub fn WrittenSheet.call_sheet(self) -> CallSheet {
  CallSheet { call: @call.minute, scenes: @scenes, restore: @restore }
}

pub fn schedule_of(plan: WrittenSheet, fallback: WrittenSheet?) -> Schedule {
  Schedule { plan: plan.call_sheet(), fallback: fallback.map(sheet => sheet.call_sheet()) }
}
