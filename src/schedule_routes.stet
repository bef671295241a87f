// Posting tomorrow's schedule. The path names the day, so that a schedule which arrives just after
// a night is refused, and isn't taken for the next day's.
import error
import json { Json }
import settings
import server/http { Request, Response, SignedIn }
import server/verbs { Verbs }
import ./stored/access
import ./briefing { Quote }
import ./errors
import ./nights { Nights }
import ./production { Production }
import ./schedule { Schedule }
import ./script { Script }
import ./stored/state { database }
import ./written_sheet { WrittenSheet, schedule_of }

pub fn add_routes(edit router: http.Router<Text>) {
  router.write("PUT /productions/:id/days/:day/schedule", post)
  router.write("POST /productions/:id/days/:day/schedule/from-board", post_from_board)
  router.write("DELETE /productions/:id/days/:day/schedule", withdraw)
}

data NewSchedule is Json { plan: WrittenSheet, fallback: WrittenSheet? }

fn check_is_tomorrow(script: Script, game: Production, day: Int, now: Moment) {
  tomorrow = game.diary.tomorrow(script) else fail errors.ended()
  if day != tomorrow {
    fail error.conflict("tomorrow is day {tomorrow}", code: "not_tomorrow")
  }

  // The night's job may be running late.
  if game.posted is some(posted) and posted.shoots_at <= now {
    fail error.conflict("day {day} is being shot", code: "not_tomorrow")
  }
}

fn post(caller: SignedIn<Text>, request: Request, id: Str, day: Int, new: NewSchedule) -> Response {
  post_chosen(caller, request, id, (script, game, now) => {
    check_is_tomorrow(script, game, day, now)
    schedule_of(new.plan, new.fallback)
  })
}

fn post_from_board(caller: SignedIn<Text>, request: Request, id: Str, day: Int) -> Response {
  post_chosen(caller, request, id, (script, game, now) => {
    board = game.board else fail errors.no_board()
    check_is_tomorrow(script, game, day, now)
    board.ready_to_post(script, game.diary)
  })
}

// Posts the schedule that `choose` gives, and replies with its quote or the reason why not.
fn post_chosen(
  caller: SignedIn<Text>,
  request: Request,
  id: Str,
  choose: pure fn(Script, Production, Moment) -> Schedule fails error.Error,
) -> Response {
  nights = settings.Given<Nights>.get()
  database.write(request, caller, (state, tx) => {
    viewer = access.writer_for(tx)
    var game = access.production(state, viewer, id)
    script = state.script_of(game)
    schedule = choose(script, game, tx.now)
    game.post(script, schedule, nights.first_after(tx.now)) catch rejected {
      refusal = rejected.refusal
      return errors.against_rules(refusal.code(), refusal.message(), rejected.field())
    }

    quote = Quote.of(script, game) else panic("a schedule has just been posted")
    access.save(edit state, viewer, id, game)
    http.json_of(200, quote)
  })
}

fn withdraw(caller: SignedIn<Text>, request: Request, id: Str, day: Int) -> Response {
  database.write(request, caller, (state, tx) => {
    viewer = access.writer_for(tx)
    var game = access.production(state, viewer, id)
    check_is_tomorrow(state.script_of(game), game, day, tx.now)
    game.withdraw()
    access.save(edit state, viewer, id, game)
    http.empty(204)
  })
}
