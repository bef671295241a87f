# Twenty Days to Shoot

An HTTP service for a production game. A film commission gives trainee producers a script, a budget
and twenty days. Each trainee posts tomorrow's schedule with an indoor fallback, and the service
shoots it overnight. In the morning they find finished pages, a revised cost forecast and warnings
about scenes that are running out of dates. It comes with one script, *Low Water*.

## Running it

    stet build
    DAY_SECONDS=10 tmp/main

| Setting | What it sets | Default |
|-|-|-|
| `HOST`, `PORT` | Where it listens | 127.0.0.1, 8080 |
| `DATA` | The folder for its data | data |
| `NIGHT_HOUR` | When days are shot, in UTC | 2 |
| `DAY_SECONDS` | The real time between nights, for a workshop or a trial | 86400 |
| `COMMISSION_NAME`, `COMMISSION_PASSWORD` | An account that may publish scripts | none |

## Playing

    api=127.0.0.1:8080
    field() { python3 -c "import json, sys; print(json.load(sys.stdin)['$1'])"; }
    token=$(curl -s $api/join --json '{"name": "ann", "password": "a long password"}' | field token)
    as_ann() { curl -s -H "Authorization: Bearer $token" "$@"; }

    as_ann $api/scripts/low-water
    id=$(as_ann $api/productions --json '{"script": "low-water"}' | field id)
    as_ann -X PUT $api/productions/$id/days/1/schedule --json '{
      "plan":     {"call": "09:00", "scenes": [14, 3, 6]},
      "fallback": {"call": "08:00", "scenes": [3, 6, 10]}
    }'
    sleep 11
    as_ann $api/productions/$id

| Route | What it does |
|-|-|
| `POST /join`, `POST /login`, `POST /logout`, `DELETE /me` | Accounts |
| `GET /scripts`, `GET /scripts/:id` | The shelf (pass its `next` as `?from=`), and one whole script |
| `POST /scripts` | The commission publishes a script, shaped like src/low_water.json |
| `POST /productions`, `GET /productions`, `DELETE /productions/:id` | Start, list or abandon your productions |
| `GET /productions/:id` | The morning briefing: last day, pages, forecast, warnings, weather and light |
| `PUT /productions/:id/days/:day/schedule` | Posts or replaces tomorrow's schedule, and quotes it for either weather |
| `DELETE /productions/:id/days/:day/schedule` | Withdraws it |
| `GET /productions/:id/scenes` | Each scene that's left, with its possible dates |
| `GET /productions/:id/cast` | Each actor's worked (W), held (H) and paid days |
| `GET /productions/:id/days` | Every day that's been shot |

A plan or a fallback has `scenes` in shooting order, a `call` (08:00 if left out) and `restore`, which
lists the changes that you agree to pay to undo. One that can't be shot gets 422, with the reason.

## The rules
- **A day** starts at the unit base, with a call from 04:00 to 23:59. For each scene the unit drives
  there, waits for the light and shoots, and then it drives back. Roads run east-west and north-south,
  at two minutes a kilometer. Times run on past midnight, so 25:30 is half past one.
- **Hours.** Each quarter of an hour that's begun after ten hours is overtime. No day is over 14
  hours, and the next call is at least 12 hours after the wrap.
- **Light.** A scene has to fit inside its light. Day is sunrise to sunset, dawn and dusk are 45
  minutes on each side of those, and night is from the end of dusk to the next dawn.
- **Dates.** A scene needs its place to be open, and none of its actors to be away.
- **Rain.** You see the chance of rain three days ahead. If it rains, the fallback is shot, and that
  has to be all indoors. A plan that's all indoors needs none. `"scenes": []` is a day off.
- **Changes.** Shooting a story event changes a set or a look for good. Later scenes that show it have
  to wait for that. Earlier ones then need it in `restore`, which is paid for once on each such day.
- **Money** is in whole pounds. The crew is paid every day until the production ends, and driving by
  the kilometer. An actor is paid for every day from their first appearance to their last.
- **The end** comes with the last scene or day 20. Each eighth of a page that's unshot has a penalty.
- **The forecast** is the cost if an ordinary assistant director took over today. They expect rain
  only where the outlook says 50% or more, and give no thought to idle actors. You can beat them.
- **Warnings** start when a scene has three possible dates left, or five if it's outdoors.

## What's proved, and what's tested
**Proved,** for every script and schedule:
- There are at least twelve hours between a wrap and any later call, and no day is over 14 hours.
- Each actor is paid, at their rate, for exactly the days from their first appearance to their last.
- No scene is shot twice, outdoors in the rain, at a closed place or with an actor who's away. Each is
  shot in full within its light's hours. Working out those hours, and the driving, is only tested.
- A scene that needs a new look isn't shot before the change. One that needs the old look isn't shot
  after it, unless the call sheet asked to restore it and the day's bill covers that.
- A schedule is accepted just if its sheet for dry weather and its sheet for rain can both be shot.
- A stored production can only be read for its own trainee. That trusts sign-in.

**Checked on every save:** only its trainee changes a production, its diary only gains the scenes that
were posted, once their night has come, and neither a shot day nor a published script is rewritten.

**Only tested:** that every legal day is allowed and its whole bill is right (against a plain model,
on random scripts), that the warnings never rule out a date that could be used, the forecast, the
reports, and that a day is shot once and as quoted through crashes, disk faults and racing requests.
