// A board and its projection, as a trainee reads them.
import format
import json { Json }
import ./board { Board }
import ./cast_report { CastReport }
import ./day_report { DayReport }
import ./forecast { Forecast }
import ./production { Production }
import ./projection { Projection, RefusedDay, Skip }
import ./schedule { Schedule }
import ./script { DayNumber, SceneNumber, Script }
import ./written_sheet { WrittenSheet, schedule_of }

// `day` is any Int, so that one that's out of range gets `bad_day` and not a 400.
pub data WrittenEntry is Json { day: Int, plan: WrittenSheet, fallback: WrittenSheet? }

fn WrittenEntry.of(day: DayNumber, entry: Schedule) -> WrittenEntry {
  claim result.day == day and schedule_of(result.plan, result.fallback) == entry

  fallback = entry.fallback.map(sheet => WrittenSheet.of(sheet))
  WrittenEntry { day, plan: WrittenSheet.of(entry.plan), fallback }
}

data ProblemLine { day: DayNumber, scene: SceneNumber, error: Text, message: Text }

fn ProblemLine.of(skip: Skip) -> ProblemLine {
  refusal = skip.refusal
  ProblemLine {
    day: skip.day,
    scene: skip.scene,
    error: refusal.code(),
    message: refusal.message(),
  }
}

data RefusalLine { day: DayNumber, field: Text, error: Text, message: Text }

fn RefusalLine.of(refused: RefusedDay) -> RefusalLine {
  refusal = refused.rejected.refusal
  RefusalLine {
    day: refused.day,
    field: refused.rejected.field(),
    error: refusal.code(),
    message: refusal.message(),
  }
}

pub data BoardReport is Json {
  board: List<WrittenEntry>,
  days: List<DayReport>,
  problems: List<ProblemLine>,
  refusals: List<RefusalLine>,
  cast: format.Flat<CastReport>,
  outcome: Forecast,
}

pub fn BoardReport.of(
  script: Script,
  game: Production,
  board: Board,
  wet_days: [Int],
) -> BoardReport {
  projection = Projection.of(script, game, board, wet_days)
  Projection { ended, skips } = projection
  days_shot = game.diary.days.size
  BoardReport {
    board: board.entries
      .filter_map((day, entry) => if game.diary.is_to_come(script, day) {
        some(WrittenEntry.of(day, entry))
      } else {
        none
      })
      .sorted_by(entry => entry.day),
    days: List.filled_by(
      ended.days.size - days_shot,
      at => DayReport.at(script, ended.days, days_shot + at),
    ),
    problems: skips.map(skip => ProblemLine.of(skip)),
    refusals: projection.refusals(script, game, board).map(day => RefusalLine.of(day)),
    cast: format.Flat(CastReport.of(script, ended)),
    outcome: forecast.account(script, ended),
  }
}

// What the briefing says of the dry projection.
pub data BoardSummary is Json {
  total: Int,
  problems: List<ProblemLine>,
  refusals: List<RefusalLine>,
  unshot_scenes: List<SceneNumber>,
}

pub fn BoardSummary.of(script: Script, game: Production, board: Board) -> BoardSummary {
  projection = Projection.of(script, game, board, [])
  Projection { ended, skips } = projection
  outcome = forecast.account(script, ended)
  BoardSummary {
    total: outcome.total,
    problems: skips.map(skip => ProblemLine.of(skip)),
    refusals: projection.refusals(script, game, board).map(day => RefusalLine.of(day)),
    unshot_scenes: outcome.unshot_scenes,
  }
}
