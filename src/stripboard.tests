import ./diary { day_off }
import ./samples { diary_after, sheet, short }

fn strip_of(diary: Diary, scene: SceneNumber) -> Strip {
  strips(short(), diary).first_where(strip => strip.scene == scene) else panic("it's been shot")
}

fn after_days_off(count: Size) -> Diary { diary_after(List.filled(count, day_off)) }

test "a scene's dates leave out the days when its actors are away or its place is closed" {
  expect strip_of(Diary(), 6).dates == [3, 4, 5]
  expect strip_of(after_days_off(4), 2).dates.first_items(3) == [5, 6, 8]
}

test "the warning grows as the dates run out" {
  expect [0, 3, 4, 5].map(days => strip_of(after_days_off(days), 6).warning)
    == [some(Warning.few_dates), some(:few_dates), some(:last_date), some(:no_dates_left)]
}

test "an outdoor scene is warned of at five dates, and an indoor one at three" {
  expect strip_of(after_days_off(14), 3).warning is none
  expect strip_of(after_days_off(15), 3).warning == :few_dates
  expect strip_of(after_days_off(16), 1).warning is none
  expect strip_of(after_days_off(17), 1).warning == :few_dates
}

test "a late wrap takes away the next dawn" {
  expect strip_of(diary_after([day_off, sheet("18:00", [4])]), 6).dates == [4, 5]
}

test "the ashes can't be shot by day before the night of the fire" {
  ashes = strip_of(after_days_off(3), 7)
  expect ashes.dates == [5] and ashes.waits_for == [4, 5]
  expect strip_of(after_days_off(4), 7).warning == :no_dates_left
}

test "a stranded scene keeps its dates, and says what to restore" {
  stranded = strip_of(diary_after([sheet("08:00", [5])]), 2)
  expect stranded.restore == ["shave"] and stranded.dates.size == 18
}

test "the most pressing warning comes first" {
  expect warnings(short(), after_days_off(3)).map(strip => strip.scene) == [7, 6]
}
