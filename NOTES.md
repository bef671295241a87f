# Notes

## Open questions about the spec
None.

## What must always hold
1. The whole unit gets twelve hours' rest between one day's wrap and the next call, rain or shine.
2. Each actor is paid once for every day from their first appearance to their last, even a day when
   they're away, and for no other.
3. No scene is shot with the wrong look. A changed set or actor is only put back if the trainee asked
   for that and pays for it, and they pay for no other restoration.
4. No scene is shot twice, or without its actors, its place and its light, or outdoors in the rain.
5. A posted day is shot once, at the price that was quoted, and is never rewritten. Once its night
   has come, its schedule can't be replaced or withdrawn, even if the shoot is late. No release may
   reprice or strand it, so the quote is stored and the night shoots that.
6. The warnings never call a date impossible when the scene could be shot on it.
7. Only its trainee can see or change a production or its board. Not even the commission can.
8. A day's weather is drawn from the chance of rain that the trainee saw, which is never redrawn.
9. Rain never brings a scene or a restoration that the trainee didn't write. With no fallback, it only
   takes from the plan. A written fallback is never changed, except that one which is posted from the
   board first loses its repeats, its scenes already shot, and restorations that the rest don't need.
10. A board is only a draft. Saving, reading or removing it never shoots, charges or posts anything.
11. A board's projection is exact. A trainee who posts its days, and gets the weather that it supposed,
    ends with just those days, paid days and total. If the earlier days went as projected, a day that's
    posted from the board that morning gets just the refusal that's listed for it, or else is accepted.
12. Once a new commission account is added, no earlier one ever publishes again.

## Other rules that a user would notice
- Idle days are billed on the day that the actor comes back. Until then they show as `owed_on_return`.
- Work after midnight belongs to the day of its call, for pay, weather, closures and absences.
- Each production draws its own weather, and about a third of days have the same chance of rain as the
  day before.
- With no fallback, rain keeps the call even if the unit then waits on overtime, and a rained-off scene
  costs nothing of its own. A projection lists that scene as `outdoors_in_rain`, and one that waits for
  it as `not_changed_yet`. Posting from the board writes no fallback into the entry.
- A schedule for any day but tomorrow gets 409, as does one for a production that has ended.
- A night that's missed while the server is down is shot when it's back.
- A schedule that was posted before quotes were stored has its quote stored when the server next starts.
  So data that old has to be opened by a release with the same rules before one that changes them.
- The forecast doesn't count a schedule until it has been shot. It chooses a plan for usual days of ten,
  eleven and twelve hours, and takes the cheapest of those three. Each may hold a story event back even
  where restoring the look would cost less than the wait.
- A board keeps a sheet's repeats, and lasts until it's removed. A scene that's listed twice is tried twice,
  unless it's kept the first time, and posting from the board keeps its first place.
- Once a production has ended, its `board` list is empty, and any `rain` day gets `bad_day`.
- With no board, reading it or posting from it gets 404 whatever the days are. An unknown query name is
  refused before that, and a bad day on a board before a bad day of rain.
- A board's body may be as large as twenty schedules, 1.25 MiB.
- One address may sign up 600 accounts an hour. There's no limit on members, and each can read every script.
- A trainee's productions are listed oldest first. Scripts are listed 50 to a page.
- A script may have 120 scenes, 30 actors, 40 places and 20 changes. It can't be edited or withdrawn.
  It's checked for names that don't match, but not that it can be finished.
