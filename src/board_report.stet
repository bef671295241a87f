// A board and its projection, as a trainee reads them.
import format
import json { Json }
import ./board { Board }
import ./cast_report { CastReport }
import ./day_report { DayReport }
import ./diary { Diary }
import ./forecast { Forecast }
import ./production { Production }
import ./projection { Problem, Projection, RefusedDay }
import ./schedule { Schedule }
import ./script { DayNumber, SceneNumber, Script }
import ./written_sheet { WrittenSheet, schedule_of }

// `day` is any Int, so that one that's out of range gets `bad_day` and not a 400.
pub data WrittenEntry is Json { day: Int, plan: WrittenSheet, fallback: WrittenSheet? }

fn WrittenEntry.of(day: DayNumber, entry: Schedule) -> WrittenEntry {
  claim result.day == day and schedule_of(result.plan, result.fallback) == entry

  fallback = entry.fallback.map(sheet => WrittenSheet.of(sheet))
  WrittenEntry { day, plan: WrittenSheet.of(entry.plan), fallback }
}

data ProblemLine { day: DayNumber, scene: SceneNumber, error: Text, message: Text }

fn ProblemLine.of(problem: Problem) -> ProblemLine {
  refusal = problem.refusal
  ProblemLine {
    day: problem.day,
    scene: problem.scene,
    error: refusal.code(),
    message: refusal.message(),
  }
}

data RefusalLine { day: DayNumber, field: Text, error: Text, message: Text }

fn RefusalLine.of(refused: RefusedDay) -> RefusalLine {
  refusal = refused.rejected.refusal
  RefusalLine {
    day: refused.day,
    field: refused.rejected.field(),
    error: refusal.code(),
    message: refusal.message(),
  }
}

// What both the board's report and the briefing say of a projection.
data Findings {
  ended: Diary,
  problems: List<ProblemLine>,
  refusals: List<RefusalLine>,
  outcome: Forecast,
}

fn Findings.of(script: Script, game: Production, board: Board, wet_days: [Int]) -> Findings {
  projection = Projection.of(script, game, board, wet_days)
  problems = projection.problems.map(problem => ProblemLine.of(problem))
  refusals = projection.refusals(script, game, board).map(day => RefusalLine.of(day))
  outcome = forecast.account(script, projection.ended)
  Findings { ended: projection.ended, problems, refusals, outcome }
}

pub data BoardReport is Json {
  board: List<WrittenEntry>,
  days: List<DayReport>,
  problems: List<ProblemLine>,
  refusals: List<RefusalLine>,
  cast: format.Flat<CastReport>,
  outcome: Forecast,
}

pub fn BoardReport.of(
  script: Script,
  game: Production,
  board: Board,
  wet_days: [Int],
) -> BoardReport {
  Findings { ended, problems, refusals, outcome } = Findings.of(script, game, board, wet_days)
  days_shot = game.diary.days.size
  BoardReport {
    board: board.entries
      .filter_map((day, entry) => if game.diary.is_to_come(script, day) {
        some(WrittenEntry.of(day, entry))
      } else {
        none
      })
      .sorted_by(entry => entry.day),
    days: List.filled_by(
      ended.days.size - days_shot,
      at => DayReport.at(script, ended.days, days_shot + at),
    ),
    problems,
    refusals,
    cast: format.Flat(CastReport.of(script, ended)),
    outcome,
  }
}

// What the briefing says of the dry projection.
pub data BoardSummary is Json {
  total: Int,
  problems: List<ProblemLine>,
  refusals: List<RefusalLine>,
  unshot_scenes: List<SceneNumber>,
}

pub fn BoardSummary.of(script: Script, game: Production, board: Board) -> BoardSummary {
  Findings { problems, refusals, outcome, .. } = Findings.of(script, game, board, [])
  BoardSummary { total: outcome.total, problems, refusals, unshot_scenes: outcome.unshot_scenes }
}
