# Reviews

## 2027-01-09, of commit ba99f9b
**No bug was found.** All of this was tried on the built server, over HTTP.
- 400 whole productions, of Low Water and of random scripts, 40 at a time, against a separate model of
  README.md's rules. All 7,961 days, and as many boards with random rain, matched in their quotes,
  refusals, hours, wages, problems and totals. No scene was shot on a date that had been ruled out.
- The edges of calls, days and scene numbers; misspelled and repeated fields; odd text and `?rain=` lists;
  the 101st production; a shelf of two pages; and the name of a deleted account, taken again.
- A stranger, the commission and nobody on every route of a production. Repeated requests.
- Twelve callers racing each other and the night, through four kills. No shot day changed.
- A missed night, a schedule left by the release before quotes were stored, a second server on the same
  data, and a journal cut short. The server either had every production or refused to start.
- Eight scripts of the largest size, each with the largest board. The slowest briefing took 0.2 s.

### For the owner to decide
These follow the rules as they're written, but could hurt a user. The worst is first.

1. **A board with no problems may be refused when it's posted.** The briefing, and a reading with no
   `?rain=`, never try a fallback. In Low Water, save day 1: [12] at 19:00; day 2: [14] at 12:00, with
   the fallback [3] and no call. Neither lists a problem, even on the morning of day 2. Posting day 2 from
   the board then gets 422 `too_little_rest`, since the fallback's call is 08:00 and not the plan's.
2. **A leaked commission password can't be shut out by changing the settings.** After a restart with a
   new `COMMISSION_NAME` and password, the old account still logs in and publishes, and no script can be
   withdrawn. No route removes another account. It has to log in and delete itself, by `DELETE /me`.
3. **Anyone can fill the server's memory.** Ten new accounts, each with 100 productions and the largest
   board, took 100 MB in five seconds. At 600 sign-ups an hour, that would be 6 GB an hour from one address.
4. **A warning can offer a date that can't be used.** One indoor place at the base is open on days 1 and
   2, with sun from 07:00 to 18:00. Scene 1, an hour at night, changes it, and scene 2 is an hour at dawn.
   Scene 2 gets `last_date`, day 2. Shoot scene 1 as early as it can be, and that becomes `no_dates_left`.
5. **The forecast can give up an easy scene.** Open that place on day 1 only, with scene 1 in any light
   and scene 2 by day. With crew at £100 and a penalty of £20,000 for scene 2, the forecast is £22,000 and
   leaves it unshot. A board with [1, 2] on day 1 finishes for £100.
6. **The quote for rain doesn't say why an indoor scene is missing.** With no fallback, post an outdoor
   story event and an indoor scene that waits for it. `if_rain` is a day off, and only a board's projection
   would give the reason. Leaving the scene out is NOTES.md's first open question.
