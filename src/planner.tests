import ./samples { diary_after, low_water, sheet, short }

test "the planner finishes a script, and strands nothing that it needn't" {
  done = finish(short(), Diary(), [], 600)
  expect done.scenes_left(short()).is_empty() and done.days.size <= 5
  expect done.spent().restoration == 0
}

test "it keeps indoors on wet days" {
  done = finish(short(), Diary(), [1, 2, 3], 600)
  expect done.scenes_left(short()).is_empty()
  expect done.days[..3].all(day => day.weather is :rain)
}

test "it pays to restore a look that's gone" {
  expect finish(short(), diary_after([sheet("18:00", [4])]), [], 600).spent().restoration == 3000
}

test "it leaves only the scenes that have no dates" {
  done = finish(short(), diary_after(List.filled(5, day_off)), [], 600)
  expect done.scenes_left(short()) == [6, 7]
}

test "Low Water can be finished in the twenty days" {
  expect finish(low_water(), Diary(), [], 600).scenes_left(low_water()).is_empty()
}
