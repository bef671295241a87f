// The job that shoots each posted schedule when its night comes.
import server/http
import server/jobs
import server/saved_state { Operator, Tx }
import ./access
import ./state { State, database }

pub fn add_job(edit router: http.Router<Text>) {
  database.background(edit router, operator => {
    jobs.when_due(
      database,
      state => state.productions.times(it => it.shoots_at),
      (state, tx, (trainee, id)) => shoot(edit state, edit tx, operator, trainee, id),
    )
  })
}

fn shoot(edit state: State, edit tx: Tx, operator: Operator, trainee: Str, id: Str) {
  tx.act_for(operator, trainee)
  viewer = access.writer_for(tx)
  var game = access.production(state, viewer, id)
  script = state.script_of(game)
  if game.is_unquoted() {
    game.store_missing_quote(script)
  } else {
    posted = game.posted else panic("the job is only given a production that has a schedule")
    if tx.now < posted.shoots_at { panic("the job is only given a day whose night has come") }
    game.shoot_posted_day(script)
  }

  access.save(edit state, viewer, id, game)
}
