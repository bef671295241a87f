import ./diary { Diary, day_off }
import ./samples { diary_after, sheet, short }

test "a scene waits for the changes that come before it in the story" {
  expect diary_after([day_off, day_off, sheet("08:00", [5, 7])]) fails :not_changed_yet(
    7,
    "fire",
    4,
  )

  burnt = [sheet("18:00", [4]), day_off]
  expect diary_after(burnt + [sheet("08:00", [7, 5])]) fails :not_changed_yet(7, "shave", 5)
  expect diary_after(burnt + [sheet("08:00", [5, 7])]).spent().restoration == 0
}

test "an earlier scene is refused after a change, unless the trainee pays to undo it" {
  burnt = sheet("18:00", [4])
  expect diary_after([burnt, sheet("12:00", [2])]) fails :needs_restoring(2, "fire", 3000)
  expect diary_after([burnt, sheet("12:00", [2], ["fire"])]).spent().restoration == 3000
  expect diary_after([burnt, sheet("12:00", [3, 1])]).spent().restoration == 0
}

test "a change counts from the moment it's shot, even on the same day" {
  expect diary_after([sheet("08:00", [3, 5])]).spent().restoration == 0
  expect diary_after([sheet("08:00", [5, 3])]) fails :needs_restoring(3, "shave", 200)
}

test "a restoration lasts for one day, and is paid for once that day" {
  shaved = sheet("08:00", [5])
  expect diary_after([shaved, sheet("08:00", [2, 3], ["shave", "shave"])]).spent().restoration
    == 200

  first = sheet("08:00", [2], ["shave"])
  expect diary_after([shaved, first, sheet("08:00", [3])]) fails :needs_restoring(3, "shave", 200)
  expect diary_after([shaved, first, sheet("08:00", [3], ["shave"])]).spent().restoration == 400
}

test "each change that's in a scene's way has to be undone" {
  both = sheet("17:00", [5, 4])
  expect diary_after([both, sheet("12:00", [2], ["fire"])]) fails :needs_restoring(2, "shave", 200)
  expect diary_after([both, sheet("12:00", [2], ["shave", "fire"])]).spent().restoration == 3200
}

test "nobody pays for a restoration that isn't used" {
  expect diary_after([sheet("08:00", [3, 5], ["shave"])]) fails :nothing_to_restore("shave")
  expect diary_after([sheet("08:00", [], ["flood"])]) fails :nothing_to_restore("flood")
}
