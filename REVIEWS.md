# Reviews

## 2027-01-09, of commit ba99f9b
**No bug was found.** All of this was tried on the built server, over HTTP.
- 400 whole productions, of Low Water and of random scripts, 40 at a time, against a separate model of
  README.md's rules. All 7,961 days, and as many boards with random rain, matched in their quotes,
  refusals, hours, wages, problems and totals. No scene was shot on a date that had been ruled out.
- The edges of calls, days and scene numbers; misspelled and repeated fields; odd text and `?rain=` lists;
  the 101st production; a shelf of two pages; and the name of a deleted account, taken again.
- A stranger, the commission and nobody on every route of a production. Repeated requests.
- Twelve callers racing each other and the night, through four kills. No shot day changed.
- A missed night, a schedule left by the release before quotes were stored, a second server on the same
  data, and a journal cut short. The server either had every production or refused to start.
- Eight scripts of the largest size, each with the largest board. The slowest briefing took 0.2 s.

### For the owner to decide
These follow the rules as they're written, but could hurt a user. The worst is first.

1. **A board with no problems may be refused when it's posted.** The briefing, and a reading with no
   `?rain=`, never try a fallback. In Low Water, save day 1: [12] at 19:00; day 2: [14] at 12:00, with
   the fallback [3] and no call. Neither lists a problem, even on the morning of day 2. Posting day 2 from
   the board then gets 422 `too_little_rest`, since the fallback's call is 08:00 and not the plan's.
2. **A leaked commission password can't be shut out by changing the settings.** After a restart with a
   new `COMMISSION_NAME` and password, the old account still logs in and publishes, and no script can be
   withdrawn. No route removes another account. It has to log in and delete itself, by `DELETE /me`.
3. **Anyone can fill the server's memory.** Ten new accounts, each with 100 productions and the largest
   board, took 100 MB in five seconds. At 600 sign-ups an hour, that would be 6 GB an hour from one address.
4. **A warning can offer a date that can't be used.** One indoor place at the base is open on days 1 and
   2, with sun from 07:00 to 18:00. Scene 1, an hour at night, changes it, and scene 2 is an hour at dawn.
   Scene 2 gets `last_date`, day 2. Shoot scene 1 as early as it can be, and that becomes `no_dates_left`.
5. **The forecast can give up an easy scene.** Open that place on day 1 only, with scene 1 in any light
   and scene 2 by day. With crew at £100 and a penalty of £20,000 for scene 2, the forecast is £22,000 and
   leaves it unshot. A board with [1, 2] on day 1 finishes for £100.
6. **The quote for rain doesn't say why an indoor scene is missing.** With no fallback, post an outdoor
   story event and an indoor scene that waits for it. `if_rain` is a day off, and only a board's projection
   would give the reason. Leaving the scene out is NOTES.md's first open question.

## 2027-01-09, a second review, of commit a2ee447
**One bug was found,** in the forecast. It doesn't touch what a trainee is quoted or charged.

### Bug: the forecast pays to restore a look that it had no need to change yet
- **Input.** Publish a script with no actors, no rain, sun from 07:00 to 18:00 and crew at £1,000. It has
  two scenes of an hour, in one indoor place at the base that's always open. Scene 1 takes `any` light.
  Scene 2 needs `day`, and changes the place, at a `restore_cost` of £14,000. Start it and read the briefing.
- **The right answer** has no restoration. A board with [1, 2] at 09:00 on day 1 finishes for £1,000, and
  a scene a day costs £2,000. README.md's assistant director may lose money on rain and idle actors, and
  NOTES.md lets them give up a scene. Neither covers wrecking a set and rebuilding it the same day, with
  nineteen days free. The forecast needn't be the cheapest plan, but this is the game's plainest blunder.
- **The program** forecasts £15,000, of which £14,000 is `restoration`. It does so too if scene 1 needs
  `dusk` or `night`. Of 600 random scripts of two to nine short scenes, with nothing ever closed or away,
  118 were forecast a restoration. Story order never needs one.
- **Low Water has it too.** If no day in a new production's outlook reaches 50%, the forecast is £185,530,
  with £1,800 for the haircut. Its day 12 is [20, 32, 11]. A board with the same seventeen days, but
  [20, 11, 32] at 12:30 on that one, has no problems, restores nothing and costs £183,430.

### What else was tried, on the built server
- 5,000 schedules due on one night, with an account and a production deleted as it fell, and then a kill.
  Each of the other days was shot once, as quoted. Rain fell as often as the outlook said, within two points.
- Writes that fail, and memory that's full. Requests got 507, and every accepted schedule was still shot.
- Half-played productions with a posted day, from the releases 392239f and 06d820a, and a board from the
  second. They were opened directly and one release at a time. No day, wage, date or board changed.
- Idempotency keys that are repeated, reused or another trainee's. Long, empty and malformed paths and ids.
- The commission's name, taken by a trainee before it's set or after its account is deleted. Names that
  are e-mail addresses or look alike. Nobody gained the right to publish, or lost an account.
- Six scripts built to be slow. The slowest briefing took 1 s, and 100 at once were all answered in 19 s.
- README.md's examples, the edges of `NIGHT_HOUR`, and publishing a script just as it was read.

### For the owner to decide
1. **A production that has lost a scene can't be wrapped.** Shoot all of Low Water but scene 5 by day 17.
   That has `no_dates_left`, yet the trainee has to post three days off to end the production, and pays
   the crew £15,000 for them on top of the penalty.
2. **A mistyped `?rain=` gives the dry projection.** `?Rain=1`, `?rian=1` and `?rain[]=1` all get 200 with
   every day dry, so a board can look safe from rain that was never tried.
3. **Shortening `DAY_SECONDS` doesn't move a day that's posted.** Post under the default, and restart with
   `DAY_SECONDS=1` for a workshop. That production still waits for 02:00.
