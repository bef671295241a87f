# Twenty Days to Shoot

This is an HTTP service for a game that teaches trainee film producers to schedule a shoot. A film
commission gives each trainee a script, a budget and twenty days. The trainee chooses which scenes to
shoot each day, around the weather, the daylight and actors who are paid while they wait. The aim is to
finish the film for as little as possible. The service comes with one script, *Low Water*.

## Running it

    stet build
    DAY_SECONDS=10 tmp/main

With that setting a night falls every ten seconds, so you needn't wait until tomorrow.

| Setting | What it sets | Default |
|-|-|-|
| `HOST`, `PORT` | Where it listens | 127.0.0.1, 8080 |
| `DATA` | The folder for its data | data |
| `NIGHT_HOUR` | When days are shot, in UTC | 2 |
| `DAY_SECONDS` | The real time between nights, for a workshop or a trial | 86400 |
| `COMMISSION_NAME`, `COMMISSION_PASSWORD` | The account that may publish scripts | none |

You only need a commission account to publish more scripts. Each commission name is added once, so a new
password needs a new name that no trainee has. When a start adds one, every earlier commission account
becomes an ordinary trainee for good. It keeps its password and productions, and its scripts stay. A start
that adds no account changes nobody's rights.

## Playing a day

Each day, you post tomorrow's *schedule*. It has a *plan* for dry weather, and may have a *fallback* for
rain. The service quotes both, and overnight it draws the weather and shoots one of them. In the morning
you read a *briefing*. A production waits while nothing is posted, so to take a day off, post an empty plan.

Start the server as above with an empty data folder, and run these commands in another terminal. They need
`curl` and `python3`. First sign up, and start a production. `pick` prints the fields of a reply that you
name, and you can leave it off to see the whole reply.

    pick() { python3 -c 'import functools, json, sys; reply = json.load(sys.stdin)
    for path in sys.argv[1:]: print(functools.reduce(dict.get, path.split("."), reply))' "$@"; }

    api=127.0.0.1:8080
    token=$(curl -s $api/join --json '{"name": "ann", "password": "a long password"}' | pick token)
    as_ann() { curl -s -H "Authorization: Bearer $token" "$@"; }
    as_ann $api/scripts/low-water | pick title budget
    id=$(as_ann $api/productions --json '{"script": "low-water"}' | pick id)

That prints the title, and a budget of £180,000. The whole script also lists the scenes, the actors and the
places. Now post day 1. Scene 14 is on the quay, so the fallback has a scene in the pub instead.

    as_ann -X PUT $api/productions/$id/days/1/schedule --json '{
      "plan":     {"call": "09:00", "scenes": [14, 3, 6]},
      "fallback": {"call": "08:00", "scenes": [3, 6, 10]}
    }' | pick if_dry.costs.total if_rain.costs.total

The quote is £8,170 if it's dry, and £8,110 if it rains. Wait for the night, and read the briefing.

    sleep 11
    as_ann $api/productions/$id | pick days_shot last_day.weather spent forecast.total warnings

One day has been shot. The weather is random, and `spent` is exactly the quote for the weather that you got.
The forecast is what the whole film is now likely to cost. The warnings name the scenes that are running out
of dates. The first is scene 18, which can only be shot on day 10 or 11.

A plan or a fallback is a *sheet*. It has `scenes` in shooting order, and a `call`, which is the time that
work starts, or 08:00 if you leave it out. It may also have `restore`, which lists the changes to a set or a
look that you agree to pay to undo. A schedule that can't be shot gets 422, with the reason.

## Planning ahead on the board

The *board* is your draft of the days that are left. Whenever you save or read it, the service *projects* it,
which means that it plays those days out and prices them without shooting anything. To go on from above:

    as_ann -X PUT $api/productions/$id/board --json '{"days": [
      {"day": 2, "plan": {"scenes": [4, 9]}},
      {"day": 3, "plan": {"scenes": [7, 11], "call": "12:00"}}
    ]}' | pick problems refusals
    as_ann "$api/productions/$id/board?rain=3" | pick problems
    as_ann -X POST $api/productions/$id/days/2/schedule/from-board | pick if_dry.costs.total

The board is saved, though Iris is away on day 3 and scene 7 needs her. So `problems` says that the scene
would be skipped, and `refusals` says that posting that day would be refused, both with `actor_away`. The
second command supposes rain on day 3, which adds the problem `outdoors_in_rain` for scene 11. The last one
posts day 2 from the board, and is quoted £7,810.

**The projection** plays on from tomorrow until the last scene or day 20:
1. A posted schedule takes the place of tomorrow's entry. A day with neither is a day off.
2. In rain the sheet is the fallback, or the plan if there's none.
3. A scene that's already shot, really or earlier in the projection, is passed over in silence.
4. The others are tried in order. One that can't follow those kept so far that day is skipped, and is a
   *problem*, with the code and message that a written sheet of them would get. So with no fallback, each
   rained-off scene is a problem, even once the day is posted.
5. Restorations that no kept scene needs are dropped. None is added, and no call is moved.

**The reply** has the `board` from tomorrow on, which can be sent back as `days`. It also has the projected
`days`, the `problems`, the `refusals`, the `cast` report as it would end, and the final account as `outcome`.
The briefing's `board` has the dry projection's `total`, `problems`, `refusals` and `unshot_scenes`. The
forecast and the warnings ignore the board.

**Posting from the board** first drops each sheet's repeats, its scenes already shot, and restorations that
the rest don't need. It's then quoted or refused as if it were sent by hand.

**Refusals.** Posting tries both weathers, so a day with no problems may still be refused. `refusals` has each
projected day that would get 422 if you posted it from the board that morning, with the earlier days gone as
projected. An item has the `day`, and that reply's `field`, `error` and `message`. They're in order of day,
and a day that's already posted has none.

**Errors.** A day that's repeated, or that isn't from tomorrow to 20, gets 422 `bad_day`, and so does such a
day of rain. An ended production's board can't be replaced. Reading or saving a board with any query name but
`rain` gets 400 `unknown_name`. An empty `?rain=` is dry.

## The routes

| Route | What it does |
|-|-|
| `POST /join`, `POST /login`, `POST /logout`, `DELETE /me` | Sign up, log in, log out or delete your account |
| `GET /scripts`, `GET /scripts/:id` | List the scripts (pass `next` as `?from=` for more), or read one |
| `POST /scripts` | Publish a script, shaped like src/low_water.json. Only the commission may |
| `POST /productions`, `GET /productions`, `DELETE /productions/:id` | Start, list or abandon your productions |
| `GET /productions/:id` | Read the briefing: last day, pages, forecast, warnings, weather, light and board |
| `PUT /productions/:id/days/:day/schedule` | Post or replace tomorrow's schedule, and get its quote |
| `DELETE /productions/:id/days/:day/schedule` | Withdraw it |
| `PUT /productions/:id/board` | Save the board, and get the same reply as for reading it |
| `GET /productions/:id/board` | Project it to the end. Days are dry, apart from those in `?rain=3,5` |
| `DELETE /productions/:id/board` | Remove it |
| `POST /productions/:id/days/:day/schedule/from-board` | Post tomorrow's entry, or a day off if it has none |
| `GET /productions/:id/scenes` | List the scenes that are left, with their possible dates |
| `GET /productions/:id/cast` | List each actor's worked (W), held (H) and paid days |
| `GET /productions/:id/days` | List every day that's been shot |

## The rules
- **A day** starts at the base, with a call from 04:00 to 23:59. For each scene the film unit drives
  there, waits for the light and shoots. At the end it drives back, and that's the *wrap*. Roads run
  east-west and north-south, at two minutes a kilometer. Times run on past midnight, so 25:30 is half past one.
- **Hours.** Each quarter of an hour that's begun after ten hours is overtime. No day is over 14
  hours, and the next call is at least 12 hours after the wrap.
- **Light.** A scene has to fit inside its light. Day is sunrise to sunset, dawn and dusk are 45
  minutes on each side of those, and night is from the end of dusk to the next dawn. A day has each
  of them once, starting with its own dawn. So a night scene can't be shot at 04:00, and a night shoot
  can't end with a dawn scene.
- **Dates.** A scene needs its place to be open, and none of its actors to be away.
- **Rain.** You see the chance of rain three days ahead. If it rains, the fallback is shot, even if the
  plan was all indoors. A fallback has to be all indoors, and `"scenes": []` is a day off.
- **Rain with no fallback.** If the fallback is left out or null, the unit shoots the plan's indoor scenes,
  in order and from the same call, with just the restorations that they need. One that waits for a
  rained-off story event is left out too. With none left, it's a day off.
- **Changes.** Shooting a story event, such as a fire or a haircut, changes a set or a look for good. Later
  scenes that show it have to wait for that. Earlier ones then need it in `restore`, which is paid for once
  on each such day. Asking to restore something that none of the day's scenes needs is refused.
- **Money** is in whole pounds. The crew is paid every day until the production ends, and driving by
  the kilometer. An actor is paid for every day from their first appearance to their last.
- **The end** comes with the last scene or day 20. Each eighth of a page that's unshot has a penalty.
- **The forecast** is the cost if an ordinary assistant director took over today. They expect rain
  only where the outlook says 50% or more, and give no thought to idle actors. They hold a story event
  back, to later that day or another day, until the scenes that need its old look are shot, unless dates
  or rain won't let it wait. Scenes that fit a day in story order count as fitting it.
- **Warnings** start when a scene has three possible dates left, or five if it's outdoors. Those dates
  suppose dry weather, and that the scene has the day to itself.

## Limits
- A production that has lost a scene pays the crew until day 20.
- The forecast isn't the cheapest plan, and you can beat it. It fills one day at a time, most pressing scenes
  first, in the sun's order or the story's. It looks ahead only to each scene's last date, so where dates are
  tight it may give up a scene, or restore a look, that you needn't.
- If a scene waits for a change, its possible dates leave out the drive and the rest between the two. So a
  date may not fit, and a warning can come late.
- The quote for rain doesn't say why an indoor scene is missing. A projection does.
- A posted day keeps its night when `DAY_SECONDS` changes, until it's posted again.
- Anyone may sign up, and an account can hold about 10 MB of memory.
- Commission accounts that an older release added all still publish, until a start adds another.

## What's proved, and what's only tested

`stet prove` checks the proofs, which cover every script that can be published and every schedule.
`stet test --scripts` runs the tests, which try examples and random cases. Read each proved subject beside the
same subject under [Only tested](#only-tested), which says where its proof stops.

The proofs don't rule out a panic, which would fail that request or put off that night. A day that was quoted
by an earlier release is shot as it was quoted, so it keeps that release's rules.

### Proved

**A day's work**
- There are at least twelve hours between a wrap and any later call, and no day is over 14 hours.
- No scene is shot twice, outdoors in the rain, at a closed place or with an actor who's away.
- Each scene is shot in full within its light's hours, with time to drive there and back.
- The unit is called when the sheet says, and wraps as early as that order of scenes allows.
- A scene that needs a new look isn't shot before the change. One that needs the old look isn't shot after
  it, unless the sheet asked to restore it.

**Money**
- Each actor is paid, at their rate, for exactly the days from their first appearance to their last. Those
  are the cast report's `paid_days` and `pay`.
- A day pays once for each restoration that it asked for, and for no other. It names each once, and can only
  ask for those that its scenes need.
- A day's total is exactly its crew, wages, restorations, driving and overtime. `spent` is the sum of the
  days' totals.

**Posting**
- Tomorrow's schedule is accepted if it can be shot both in dry weather and in rain, and is refused if not.
  A sheet that keeps the rules above can always be shot.
- The schedule is kept as it was given, with its quote, and nothing else in the production changes.

**Rain**
- A posted fallback is quoted with just its own call, scenes and restorations.
- With no fallback, rain keeps the plan's call, and adds no scene or restoration. Each of the plan's indoor
  scenes goes ahead, unless it waits for a story event that hasn't been shot.

**The night**
- It draws the weather once, from that day's chance of rain.
- It then shoots just the day that was quoted for that weather, even if the rules have changed since.

**The board**
- A projection goes on from the days that were shot, in the weather that was supposed, and stops when the
  production would end.
- It shows a posted day as its night would shoot it.
- Each other day keeps the board's call, adds no scene or restoration, and lists a problem for each unshot
  scene that it skips. If the earlier days go as shown and you then post that day as shown, its quote for
  that weather has the same scenes, hours, wages and bill.
- A projected day that isn't posted yet is in `refusals` just if the schedule from its entry would be refused
  that morning, and has the reason that posting it would get. They're in order of day.

**Warnings and the forecast**
- However a production goes on, no scene is shot on a date that an earlier morning left out of its dates.
- `no_dates_left` means that no date is listed, and `last_date` that one is.
- The forecast is given just the days and the chances of rain that were known that morning.

**Privacy.** These trust sign-in, and say nothing of timing.
- A stored production and its board can only be read for their own trainee. The one exception is the time of
  its next night, which the night's job looks up.
- Other trainees' productions make no difference to which ones you have, or to what you get when you look one
  up, even a refusal.
- The program never sets an existing account's role to anything but a trainee's.

**Stored data.** These are proved for every route and the night's job, and are also checked on every save.
They trust the store, and don't stop a trainee from deleting one of their own productions at any time.
- Only its trainee changes a production, and it starts on day 1 of a published script.
- A production only gains the day that was posted, with the call, scenes, restorations, wages and bill that
  were quoted. The schedule is then used up.
- A schedule is stored with the quote that the rules give it. Once its night has come, neither is replaced or
  withdrawn.
- A change to a board shoots, charges, posts and withdraws nothing. Reading one saves nothing.
- A shot day, a chance of rain that's been seen and a published script are never rewritten.

### Only checked as the server runs
- Every save checks that a script's names match, and that a trainee has at most 100 productions.
- The night's job checks each time that the night has come.

### Only tested
- **Every request** is read rightly and handed to the rules, its result is saved, and its reply is written.
- **Money**
  - The cast report's other columns are right, and so is a bill's split into lines, of which little is proved.
  - The penalty for unshot pages and the final total are right, for a production and for a projection.
- **Posting**
  - A refusal gives a true reason.
  - Only tomorrow can be posted, it's given the next night, and a production ends when it should.
- **Rain**
  - With no fallback, the indoor scenes keep their order, and always fit if the plan does.
  - The chances of rain average the season's, and come in spells.
- **The night**
  - A posted day does get shot, through crashes, disk faults and racing requests.
  - A schedule from before quotes were stored gets its quote.
- **The board**
  - A projection keeps the scenes' order, skips none that would fit, and gives each problem the right reason.
    It lists the right problems for a posted day.
  - Posting from the board makes the right schedule of an entry. The proofs start from the schedule that
    comes out, so they don't show that a fallback on the board is posted as you wrote it.
  - That route posts the same schedule that `refusals` tried, and words a refusal the same way.
- **Warnings and the forecast**
  - A listed date can be used, if the scene waits for no change.
  - The briefing warns of the right scenes.
  - The forecast plans and prices the rest of the shoot as described above.
- **Privacy**
  - Whole replies give nothing away.
  - A new commission account ends the rights of every earlier one.
  - An account's productions are deleted with it.
