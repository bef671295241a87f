# Notes

## Open questions about the spec
- **Does a night pass for a trainee who has posted nothing?** Here it doesn't: the production waits,
  so a weekend away costs no shooting days. To spend a day without shooting, post an empty plan.
- **Is an actor paid for days when they're away?** Here they are, if those days fall between two
  appearances. The spec gives no exception, so there's no "drop and pick up".
- **May a scene be shot before the story event that it follows?** Here it may not: only filming the
  event changes a set or a look, so the ruin can't be shot until the fire has been.
- **How long does a restoration last?** One day, since the spec calls the change permanent.
- **How much rest is required?** Twelve hours from wrap to the next call, for the whole unit.

## What must always hold
1. Everyone gets twelve hours' rest between one day's wrap and the next call, rain or shine.
2. Each actor is paid once for every day from their first appearance to their last, and for no other.
3. No scene is shot with the wrong look. A changed set or actor is only put back if the trainee asked
   for that and pays for it.
4. No scene is shot twice, or without its actors, its place and its light, or outdoors in the rain.
5. A posted day is shot once, at the price that was quoted, and is never rewritten.
6. The warnings never call a date impossible when the scene could be shot on it.
7. Only its trainee can see or change a production.
