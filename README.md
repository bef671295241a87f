# Twenty Days to Shoot

An HTTP service for a production game. A film commission gives trainee producers a script, a budget
and twenty days. Each trainee posts tomorrow's schedule, with an indoor fallback if they like, and
the service shoots it overnight. In the morning they find finished pages, a revised cost forecast
and warnings about scenes that are running out of dates. They can draft every remaining day on a
board, which is priced and checked whenever it's read. It comes with one script, *Low Water*.

## Running it

    stet build
    DAY_SECONDS=10 tmp/main

| Setting | What it sets | Default |
|-|-|-|
| `HOST`, `PORT` | Where it listens | 127.0.0.1, 8080 |
| `DATA` | The folder for its data | data |
| `NIGHT_HOUR` | When days are shot, in UTC | 2 |
| `DAY_SECONDS` | The real time between nights, for a workshop or a trial | 86400 |
| `COMMISSION_NAME`, `COMMISSION_PASSWORD` | The account that may publish scripts | none |

Each commission name is only added once, so a new password needs a new name that no trainee has. When a
start adds one, every earlier commission account becomes an ordinary trainee for good. It keeps its
password and productions, and its scripts stay. A start that adds no account changes nobody's rights.

## Playing

    api=127.0.0.1:8080
    field() { python3 -c "import json, sys; print(json.load(sys.stdin)['$1'])"; }
    token=$(curl -s $api/join --json '{"name": "ann", "password": "a long password"}' | field token)
    as_ann() { curl -s -H "Authorization: Bearer $token" "$@"; }

    as_ann $api/scripts/low-water
    id=$(as_ann $api/productions --json '{"script": "low-water"}' | field id)
    as_ann -X PUT $api/productions/$id/days/1/schedule --json '{
      "plan":     {"call": "09:00", "scenes": [14, 3, 6]},
      "fallback": {"call": "08:00", "scenes": [3, 6, 10]}
    }'
    sleep 11
    as_ann $api/productions/$id

| Route | What it does |
|-|-|
| `POST /join`, `POST /login`, `POST /logout`, `DELETE /me` | Accounts |
| `GET /scripts`, `GET /scripts/:id` | The shelf (pass its `next` as `?from=`), and one whole script |
| `POST /scripts` | The commission publishes a script, shaped like src/low_water.json |
| `POST /productions`, `GET /productions`, `DELETE /productions/:id` | Start, list or abandon your productions |
| `GET /productions/:id` | The morning briefing: last day, pages, forecast, warnings, weather, light and how the board stands |
| `PUT /productions/:id/days/:day/schedule` | Posts or replaces tomorrow's schedule, and quotes it for either weather |
| `DELETE /productions/:id/days/:day/schedule` | Withdraws it |
| `PUT /productions/:id/board` | Saves a draft of the days that are left, and answers as reading it does |
| `GET /productions/:id/board` | Projects it to the end. Days are dry, apart from those in `?rain=3,5` |
| `DELETE /productions/:id/board` | Removes it |
| `POST /productions/:id/days/:day/schedule/from-board` | Posts tomorrow's entry, or a day off if it has none |
| `GET /productions/:id/scenes` | Each scene that's left, with its possible dates |
| `GET /productions/:id/cast` | Each actor's worked (W), held (H) and paid days |
| `GET /productions/:id/days` | Every day that's been shot |

A plan or a fallback has `scenes` in shooting order, a `call` (08:00 if left out) and `restore`, which
lists the changes that you agree to pay to undo. One that can't be shot gets 422, with the reason.

## The board

    as_ann -X PUT $api/productions/$id/board --json '{"days": [
      {"day": 2, "plan": {"scenes": [4, 9]}},
      {"day": 4, "plan": {"scenes": [10, 16]}, "fallback": {"scenes": [16]}}
    ]}'
    as_ann "$api/productions/$id/board?rain=4"
    as_ann -X POST $api/productions/$id/days/2/schedule/from-board

A board is saved even if its days can't be shot. A day that's repeated, or that isn't from tomorrow to
20, gets 422 `bad_day`, and so does such a day of rain. An ended production's board can't be replaced.
Reading or saving one with any query name but `rain` gets 400 `unknown_name`. An empty `?rain=` is dry.

The projection plays on from tomorrow until the last scene or day 20:
1. A posted schedule takes the place of tomorrow's entry. A day with neither is a day off.
2. In rain the sheet is the fallback, or the plan if there's none.
3. A scene that's already shot, really or earlier in the projection, is passed over in silence.
4. The others are tried in order. One that can't follow those kept so far that day is skipped, and is a
   problem, with the code and message that a written sheet of them would get. So with no fallback, each
   rained-off scene is a problem, even once the day is posted.
5. Restorations that no kept scene needs are dropped. None is added, and no call is moved.

The reply has the `board` from tomorrow on, which can be sent back as `days`, the projected `days`, the
`problems`, the `refusals`, the `cast` report as it would end, and the final account as `outcome`. The
briefing's `board` has the dry projection's `total`, `problems`, `refusals` and `unshot_scenes`. The
forecast and warnings ignore it.

Posting from the board first drops each sheet's repeats, its scenes already shot, and restorations that
the rest don't need. It's then quoted or refused as if it were sent by hand.

Posting tries both weathers, so a day with no problems may still be refused. `refusals` has each projected
day that would get 422 if you posted it from the board that morning, with the earlier days gone as
projected. An item has the `day`, and that reply's `field`, `error` and `message`. They're in order of
day, and a day that's already posted has none.

## The rules
- **A day** starts at the unit base, with a call from 04:00 to 23:59. For each scene the unit drives
  there, waits for the light and shoots, and then it drives back. Roads run east-west and north-south,
  at two minutes a kilometer. Times run on past midnight, so 25:30 is half past one.
- **Hours.** Each quarter of an hour that's begun after ten hours is overtime. No day is over 14
  hours, and the next call is at least 12 hours after the wrap.
- **Light.** A scene has to fit inside its light. Day is sunrise to sunset, dawn and dusk are 45
  minutes on each side of those, and night is from the end of dusk to the next dawn. A day has each
  of them once, starting with its own dawn.
- **Dates.** A scene needs its place to be open, and none of its actors to be away.
- **Rain.** You see the chance of rain three days ahead. If it rains, the fallback is shot, and that
  has to be all indoors. `"scenes": []` is a day off. If the fallback is left out or null, the unit
  shoots the plan's indoor scenes, in order and from the same call, with just the restorations that
  they need. One that waits for a rained-off story event is left out too. With none left, it's a day off.
- **Changes.** Shooting a story event changes a set or a look for good. Later scenes that show it have
  to wait for that. Earlier ones then need it in `restore`, which is paid for once on each such day.
- **Money** is in whole pounds. The crew is paid every day until the production ends, and driving by
  the kilometer. An actor is paid for every day from their first appearance to their last.
- **The end** comes with the last scene or day 20. Each eighth of a page that's unshot has a penalty.
- **The forecast** is the cost if an ordinary assistant director took over today. They expect rain
  only where the outlook says 50% or more, and give no thought to idle actors. They hold a story event
  back, to later that day or another day, until the scenes that need its old look are shot, unless dates
  or rain won't let it wait. Scenes that fit a day in story order count as fitting it.
- **The forecast's limits.** It isn't the cheapest plan, and you can beat it. It fills one day at a time,
  most pressing scenes first, in the sun's order or the story's. It looks ahead only to each scene's last
  date, so where dates are tight it may still give up a scene, or restore a look, that you needn't.
- **Warnings** start when a scene has three possible dates left, or five if it's outdoors.

## What's proved, and what's tested
**Proved,** for every script that can be published, and every schedule. A day that was quoted by an
earlier release is shot as it was quoted, so it keeps that release's rules.
- **Rest.** There are at least twelve hours between a wrap and any later call, and no day is over 14
  hours.
- **Pay.** Each actor is paid, at their rate, for exactly the days from their first appearance to their
  last, and those are the cast report's `paid_days` and `pay`. Its other columns are only tested.
- **Scenes.** None is shot twice, outdoors in the rain, at a closed place or with an actor who's away.
  Each is shot in full within its light's hours, with time to drive there and back.
- **Looks.** A scene that needs a new look isn't shot before the change. One that needs the old look
  isn't shot after it, unless the call sheet asked to restore it. A day pays once for each restoration
  that it asked for and for no other, names each once, and can only ask for those that its scenes need.
- **The bill.** A day's total is exactly its crew, wages, restorations, driving and overtime, and
  `spent` is the sum of those totals. How the total is split into lines is mostly only tested.
- **Posting.** Tomorrow's schedule is accepted if it can be shot both in dry weather and in rain, and
  refused if not. A sheet that keeps the rules above can always be shot. The schedule is kept as it was
  given, with its quote, and nothing else in the production changes. The unit is called when the sheet
  says, and wraps as early as that order of scenes allows. That a refusal gives a true reason is only tested.
- **Rain.** A posted fallback is quoted with just its own call, scenes and restorations. With no fallback,
  rain keeps the plan's call and adds no scene or restoration. Each of the plan's indoor scenes goes
  ahead, unless it waits for a story event that hasn't been shot. Only tested: that those scenes keep
  their order, and that they always fit if the plan does.
- **The night** draws the weather once, from that day's chance of rain. It then shoots just the day that
  was quoted for that weather, even if the rules have changed since. That a schedule from before quotes
  were stored gets one is only tested.
- **The projection** goes on from the days that were shot, in the weather that was supposed, and stops
  when the production would end. A posted day is shown as its night would shoot it. Each other day keeps
  the board's call, adds no scene or restoration, and lists a problem for each unshot scene that it skips.
  If the earlier days go as shown and you then post that day as shown, its quote for that weather has the
  same scenes, hours, wages and bill. Only tested: the scenes' order, that none is skipped which would
  fit, the problems' reasons, and a posted day's problems.
- **Refusals.** Each projected day that isn't posted yet is listed just if the schedule from its entry
  would be refused that morning, with the reason that posting it would get. They're in order of day. That
  the route posts that same schedule, and words the refusal the same way, is only tested.
- **Possible dates.** However a production goes on, no scene is ever shot on a date that an earlier
  morning left out of its dates. `no_dates_left` and `last_date` mean that none or one is listed. That a
  listed date can be used is only tested, and isn't always so for a scene that waits for a change. Which
  scenes the briefing warns of is only tested.
- **The forecast** is given just the days and the chances of rain that were known that morning. What
  it makes of them is only tested.
- **Privacy.** A stored production and its board can only be read for their own trainee. The one
  exception is the time of its next night, which the night's job looks up. Other trainees' productions
  make no difference to which ones you have, or to what you get when you look one up, even a refusal.
  That trusts sign-in, and says nothing of timing. That whole replies give nothing away is only tested.

**Proved for every route and the night's job, and also checked on every save.** These trust the store.
They don't stop a trainee from deleting one of their own productions, at any time.
- Only its trainee changes a production, and it starts on day 1 of a published script.
- Its diary only gains the day that was posted, with the call, scenes, restorations, wages and bill
  that were quoted. The schedule is then used up. The job checks each time that the night has come.
- A schedule is stored with the quote that the rules give it. Once its night has come, neither is
  replaced or withdrawn.
- A change to a board shoots, charges, posts and withdraws nothing. Reading one saves nothing.
- A shot day, a chance of rain that's been seen and a published script are never rewritten.

**Only checked on every save:** that a script's names match, and the limit of 100 productions.

**Only tested,** besides what's named above:
- Reading a request, handing it to the rules, saving the result and writing the reply.
- What posting from the board makes of an entry. The proofs start from the schedule that comes out, so
  they don't show that a fallback on the board is posted as you wrote it.
- The penalty for unshot pages and the final total, both of a production and of a board's projection.
- That only tomorrow can be posted, which night it's shot on, and when a production ends.
- That a posted day does get shot, through crashes, disk faults and racing requests.
- That a new commission account ends the rights of every earlier one. What's proved is that the program
  never sets an existing account's role to anything but a trainee's.
- How the chances of rain are made up, and that an account's productions are deleted with it.

The proofs don't rule out a panic, which would fail that request or put off that night.
