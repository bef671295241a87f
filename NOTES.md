# Notes

## Open questions about the spec
None.

## What must always hold
1. Everyone gets twelve hours' rest between one day's wrap and the next call, rain or shine.
2. Each actor is paid once for every day from their first appearance to their last, and for no other.
3. No scene is shot with the wrong look. A changed set or actor is only put back if the trainee asked
   for that and pays for it, and they pay for no other restoration.
4. No scene is shot twice, or without its actors, its place and its light, or outdoors in the rain.
5. A posted day is shot once, at the price that was quoted, and is never rewritten. Once its night
   has come, its schedule can't be replaced or withdrawn, even if the shoot is late. No release may
   reprice or strand it, so the quote is stored and the night shoots that.
6. The warnings never call a date impossible when the scene could be shot on it.
7. Only its trainee can see or change a production or its board.
8. A day's weather is drawn from the chance of rain that the trainee saw, which is never redrawn.
9. A board's projection is exact. A trainee who posts its days, and gets the weather that it supposed,
   ends with just those days, paid days and total.
10. A board is only a draft. Saving, reading or removing it never shoots, charges or posts anything.
11. With no fallback, rain never brings a scene or a restoration that wasn't in the plan.
12. A fallback that the trainee wrote is never changed or added to. One that's posted from the board
    first loses only its repeats, its scenes already shot, and restorations that the rest don't need.
13. Once a new commission account is added, no earlier one ever publishes again.
14. A projected day that isn't in `refusals` is accepted when it's posted from the board that morning, if
    the earlier days went as projected. One that's listed gets just that refusal.

## Other rules that a user would notice
- A production waits while nothing is posted. To spend a day without shooting, post an empty plan.
- An actor is paid for days when they're away, if those fall between two appearances.
- Only filming a story event changes a set or a look, and a restoration lasts one day.
- The twelve hours' rest is for the whole unit.
- A day can't use the dark before its own dawn, or the dawn after its night. So a night scene can't be
  shot at 04:00, and a night shoot can't end with a dawn scene.
- Idle days are billed on the day that the actor comes back. Until then they show as `owed_on_return`.
- Work after midnight belongs to the day of its call, for pay, weather, closures and absences.
- A rained-off scene costs nothing of its own: only the actors of the scenes that are shot appear.
- With no fallback, rain leaves the plan's indoor scenes, in their order and from its call, with just the
  restorations that they need. The call isn't moved even if the unit then waits on overtime.
- With no fallback, an indoor scene that waits for a rained-off story event is left out too, with any
  that wait for it in turn. The schedule is accepted, and a projection lists each as `not_changed_yet`.
- A projection still lists the rained-off scenes of a day with no fallback once that day is posted.
- If it rains and there's a fallback, the fallback is shot, even if the plan was all indoors.
- Asking to restore something that none of the day's scenes needs is refused.
- A schedule for any day but tomorrow gets 409, as does one for a production that has ended.
- A schedule that was posted before quotes were stored has its quote stored when the server next starts.
  So data that old has to be opened by a release with the same rules before one that changes them.
- A night that's missed while the server is down is shot when it's back.
- Each production draws its own weather, so two trainees with one script don't get the same luck.
- Rain comes in spells: about a third of days have the same chance as the day before.
- A scene's possible dates suppose dry weather and a day to itself. If it waits for a change, they leave
  out the drive and the rest between the two, so a date may not fit and a warning can come late.
- The forecast doesn't count a schedule until it has been shot.
- The forecast tries usual days of ten, eleven and twelve hours, and takes the cheapest. It holds a story
  event back even where restoring the look would cost less than the wait.
- A scene that a board's sheet lists twice is tried twice, unless it's kept the first time. Posting from
  the board keeps its first place.
- A restoration that's listed twice stays so on a board. A day pays for it once, and its `restored` names
  it once, unless an earlier release quoted that day.
- A posted day is never in `refusals`, even if posting its entry again would be refused. The days after a
  refused one are tried as if it had gone as projected.
- Saving a board takes `?rain=` as reading does. Its body may be as large as twenty schedules, 1.25 MiB.
- Posting from the board writes no fallback into the entry. Where there's none, each rained-off scene is
  an `outdoors_in_rain` problem on a day that's supposed wet, and no problem on a dry one.
- Once a production has ended, its `board` list is empty, and any `rain` day gets `bad_day`.
- With no board, reading it or posting from it gets 404 whatever the days are. A board outlasts its
  days, until it's removed.
- Anyone may sign up, 600 an hour from one address, and read every script. There are no invitations and
  no limit on members. The commission can't read a trainee's production.
- A trainee may keep 100 productions, which are held in memory at 1.6 kB or more each, and about 100 kB
  with the largest board. They're listed oldest first, and deleted with the account.
- A script may have 120 scenes, 30 actors, 40 places and 20 changes. It can't be edited or withdrawn.
  It's checked for names that don't match, but not that it can be finished.
