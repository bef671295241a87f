# Notes

## Open questions about the spec
- **Does a night pass for a trainee who has posted nothing?** Here it doesn't: the production waits,
  so a weekend away costs no shooting days. To spend a day without shooting, post an empty plan.
- **Is an actor paid for days when they're away?** Here they are, if those days fall between two
  appearances. The spec gives no exception, so there's no "drop and pick up".
- **May a scene be shot before the story event that it follows?** Here it may not: only filming the
  event changes a set or a look, so the ruin can't be shot until the fire has been.
- **How long does a restoration last?** One day, since the spec calls the change permanent.
- **How much rest is required?** Twelve hours from wrap to the next call, for the whole unit.
- **May a day use the dark before its own dawn, or the dawn after its night?** Here it may not. A night
  scene can't be shot at 04:00, and a night shoot can't end with a dawn scene. Allowing either means
  deciding which date's weather, closures and absences apply.
- **What happens to a posted day when a release changes the rules?** Here it's worked out by the new
  ones. A new price replaces the quote. If the day no longer fits, its briefing gets 500 and it's never
  shot, so such a release has to clear posted schedules. The alternative is to store each quote.
- **Should only the commission's trainees get accounts?** Here anyone may sign up, 600 an hour from one
  address, and each may keep 100 productions in memory, at 1.6 kB or more each. A public server would
  need invitations or a limit on members.
- **Should the dates of a scene that waits for a change be exact?** Here they leave out the drive and the
  rest between the two, so a warning can come late. A dawn scene that waits for a night scene, with only
  days 1 and 2 for both, gets `last_date` though it can't be shot.
- **How good should the forecast's plan be?** Here it's greedy, and may give up a scene that a trainee
  could shoot. It never puts a change that needs no light before a daylight scene on the same day, for
  one. The alternative is a search, which would slow each briefing.

## What must always hold
1. Everyone gets twelve hours' rest between one day's wrap and the next call, rain or shine.
2. Each actor is paid once for every day from their first appearance to their last, and for no other.
3. No scene is shot with the wrong look. A changed set or actor is only put back if the trainee asked
   for that and pays for it, and they pay for no other restoration.
4. No scene is shot twice, or without its actors, its place and its light, or outdoors in the rain.
5. A posted day is shot once, at the price that was quoted, and is never rewritten. Once its night
   has come, its schedule can't be replaced or withdrawn, even if the shoot is late.
6. The warnings never call a date impossible when the scene could be shot on it.
7. Only its trainee can see or change a production.
8. A day's weather is drawn from the chance of rain that the trainee saw, which is never redrawn.

## Other rules that a user would notice
- Idle days are billed on the day that the actor comes back. Until then they show as `owed_on_return`.
- Work after midnight belongs to the day of its call, for pay, weather, closures and absences.
- A rained-off plan costs nothing of its own: only the fallback's actors count as appearing.
- If it rains and there's a fallback, the fallback is shot, even if the plan was all indoors.
- Asking to restore something that none of the day's scenes needs is refused.
- A schedule for any day but tomorrow gets 409, as does one for a production that has ended.
- A night that's missed while the server is down is shot when it's back.
- Each production draws its own weather, so two trainees with one script don't get the same luck.
- Rain comes in spells: about a third of days have the same chance as the day before.
- A scene's possible dates suppose dry weather and a day to itself. If it waits for a change, a date
  may be listed that the two together turn out not to fit.
- The forecast doesn't count a schedule until it has been shot.
- Anyone may sign up and read every script. The commission can't read a trainee's production.
- A trainee may keep 100 productions. They're listed oldest first, and deleted with the account.
- A script may have 120 scenes, 30 actors, 40 places and 20 changes. It can't be edited or withdrawn.
  It's checked for names that don't match, but not that it can be finished.
