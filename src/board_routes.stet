// Saving, reading and removing a production's board.
import error
import json { Json }
import url
import server/http { Request, Response, SignedIn }
import server/verbs { Verbs }
import ./stored/access
import ./board { Board }
import ./board_report { BoardReport, WrittenEntry }
import ./errors
import ./production { Production }
import ./schedule { Schedule }
import ./script { DayNumber, Script, shooting_days }
import ./stored/state { database }
import ./written_sheet { schedule_of }

pub fn add_routes(edit router: http.Router<Text>) {
  router.read("GET /productions/:id/board", show)
  router.write("DELETE /productions/:id/board", remove)

  // Each day may take as much room as a schedule may.
  router.with(http.Options { max_body: shooting_days * 65_536 }, group => {
    group.write("PUT /productions/:id/board", save)
  })
}

// Days that are read and written as "3,5".
data DayList { days: List<Int> }

DayList is Shown {
  fn text(self) -> Text { @days.map(day => "{day}").join(",") }
}

DayList is FromText {
  misfit = "must be days such as 3,5"

  fn read(text: Str) -> DayList? {
    var days = List<Int>()
    for part in text.split(',') { days.push(try part.to_int()) }
    DayList { days }
  }
}

data Supposed is http.Query { rain: DayList? }

// The library would skip a mistyped name, and the board would then seem to have been tried in rain.
fn wet_days_in(request: Request, supposed: http.Later<Supposed>) -> List<Int> {
  for param in url.parse_query(request.target().cut('?').1 else "") {
    if param.name != "rain" {
      unknown = error.bad_request("isn't a known field", code: "unknown_name")
      fail error.with_field(unknown, param.name)
    }
  }

  supposed.read().rain?.days else []
}

// Replies with the projection of the production's board.
fn project(script: Script, game: Production, wet_days: [Int]) -> Response {
  board = game.board else fail errors.no_board()
  if wet_days.first_where(day => not game.diary.is_to_come(script, day)) is some(day) {
    return not_to_come(day, "rain")
  }

  http.json_of(200, BoardReport.of(script, game, board, wet_days))
}

fn not_to_come(day: Int, field: Str) -> Response {
  errors.against_rules("bad_day", "Day {day} isn't one of the days that are left.", field)
}

fn show(
  caller: SignedIn<Text>,
  request: Request,
  id: Str,
  supposed: http.Later<Supposed>,
) -> Response {
  wet_days = wet_days_in(request, supposed)
  database.read(request, state => {
    game = access.production(state, access.viewer_for(caller), id)
    project(state.script_of(game), game, wet_days)
  })
}

data NewBoard is Json { days: List<WrittenEntry> }

fn save(
  caller: SignedIn<Text>,
  request: Request,
  id: Str,
  supposed: http.Later<Supposed>,
  new: NewBoard,
) -> Response {
  claim Production.post never called
  claim Production.withdraw never called
  claim Production.shoot_posted_day never called

  wet_days = wet_days_in(request, supposed)
  database.write(request, caller, (state, tx) => {
    viewer = access.writer_for(tx)
    var game = access.production(state, viewer, id), entries = Map<DayNumber, Schedule>()
    script = state.script_of(game)
    if game.diary.tomorrow(script) is none { fail errors.ended() }

    for written in new.days {
      day = written.day
      if not game.diary.is_to_come(script, day) { return not_to_come(day, "days") }
      if entries.has(day) {
        return errors.against_rules("bad_day", "Day {day} is listed twice.", "days")
      }

      entries[day] = schedule_of(written.plan, written.fallback)
    }

    game.set_board(Board { entries })
    reply = project(script, game, wet_days)
    access.save(edit state, viewer, id, game)  // The store discards this if the reply is a refusal.
    reply
  })
}

fn remove(caller: SignedIn<Text>, request: Request, id: Str) -> Response {
  claim Production.post never called
  claim Production.withdraw never called
  claim Production.shoot_posted_day never called

  database.write(request, caller, (state, tx) => {
    viewer = access.writer_for(tx)
    var game = access.production(state, viewer, id)
    game.set_board(none)
    access.save(edit state, viewer, id, game)
    http.empty(204)
  })
}
