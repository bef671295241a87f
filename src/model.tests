// A slow, plain version of the rules, written from README.md. It calls none of the game's code. It
// ticks through each day a minute at a time, keeps each look as a state, and works out the actors'
// pay afresh from their first and last days.
import ./board { Board }
import ./diary { CallSheet, SceneList }
import ./script { Label, Light, Script, Subject }

pub data Model {
  days_shot: Int = 0,
  last_wrap: Int? = none,  // in minutes since day 1 began
  shot: Set<Int> = Set(),
  changed: Set<Text> = Set(),
  appearances: List<(Text, Int)> = [],
  spent_apart_from_cast: Int = 0,
}

pub fn Model.paid_days(self, actor: Str) -> Int {
  days = @appearances.filter(((who, _)) => who == actor).map(((_, day)) => day)
  if days.is_empty() { 0 } else { days[days.size - 1] - days[0] + 1 }
}

pub fn Model.spent(self, script: Script) -> Int {
  @spent_apart_from_cast + script.actors.sum(actor => actor.day_rate * @paid_days(actor.id))
}

// Whether the minute that begins at `minute` has that light.
fn is_lit(script: Script, day: Int, light: Light, minute: Int) -> Bool {
  season = script.season
  sunrise = season.sunrise.minute + season.drift_minutes * (day - 1)
  sunset = season.sunset.minute - season.drift_minutes * (day - 1)
  next_sunrise = 1440 + season.sunrise.minute + season.drift_minutes * day
  match light {
    :any => true
    :day => sunrise <= minute < sunset
    :dawn => -45 <= minute - sunrise < 45
    :dusk => -45 <= minute - sunset < 45
    :night => sunset + 45 <= minute < next_sunrise - 45
  }
}

// Returns none if the day isn't allowed.
pub fn Model.after(self, script: Script, sheet: CallSheet, is_raining: Bool) -> Model? {
  var next = copy self, now: Int = sheet.call, east = 0, north = 0, km = 0, restored = Set<Label>()
  day = @days_shot + 1
  midnight = @days_shot * 1440
  for number in sheet.scenes {
    scene = try script.scenes.get(number - 1)
    place = try script.places.first_where(place => place.id == scene.place)
    if next.shot.has(number) or place.closed.has(day) { return none }
    if is_raining and not place.is_indoors { return none }
    if script.actors.any(actor => scene.cast.has(actor.id) and actor.away.has(day)) { return none }

    on_camera = scene.cast.map(id => Subject.actor(id)) + [Subject.place(place.id)]
    for change in script.changes {
      if not on_camera.has(change.subject) { continue }
      (wanted, is_so) = (change.scene < number, next.changed.has(change.id))
      if wanted and not is_so { return none }
      if is_so and not wanted { restored.add(change.id) }
      if change.scene == number { next.changed.add(change.id) }
    }

    distance = (place.east_km - east).abs() + (place.north_km - north).abs()
    km += distance
    now += 2 * distance
    east = place.east_km
    north = place.north_km
    while not is_lit(script, day, scene.light, now) {
      if now > 2 * 1440 { return none }
      now += 1
    }

    for _ in 0..scene.minutes {
      if not is_lit(script, day, scene.light, now) { return none }
      now += 1
    }

    next.shot.add(number)
    for actor in scene.cast { next.appearances.push((actor, day)) }
  }

  km += east.abs() + north.abs()
  now += 2 * (east.abs() + north.abs())
  if now - sheet.call > 14 * 60 or restored != Set.of(sheet.restore) { return none }
  if not sheet.scenes.is_empty() {
    if @last_wrap is some(wrap) and midnight + sheet.call - wrap < 12 * 60 { return none }
    next.last_wrap = midnight + now
  }

  var bill = script.rates.crew_day + km * script.rates.km
  for _ in sheet.call + 10 * 60..now by 15 { bill += script.rates.overtime_quarter_hour }
  for change in script.changes {
    if restored.has(change.id) { bill += change.restore_cost }
  }

  next.spent_apart_from_cast += bill
  next.days_shot = day
  next
}

pub data Played {
  end: Model,
  days: List<(SceneList, Set<Label>)> = [],  // the scenes and the restorations
  skipped: List<(Int, Int)> = [],            // the day and the scene
}

// Plays a board to the end.
pub fn Model.play_out(self, script: Script, board: Board, wet_days: [Int]) -> Played {
  var played = Played { end: self }
  while played.end.days_shot < 20 and played.end.shot.size < script.scenes.size {
    (morning, day) = (copy played.end, played.end.days_shot + 1)
    is_raining = wet_days.has(day)
    var drafted = CallSheet { call: 480, scenes: [] }
    if board.entries.get(day) is some(entry) {
      drafted = if is_raining { entry.fallback else entry.plan } else { entry.plan }
    }

    (kept, skipped) = morning.what_fits(script, drafted, is_raining)
    for number in skipped { played.skipped.push((day, number)) }
    played.end = morning.after(script, kept, is_raining) else panic("what's kept is allowed")
    played.days.push((kept.scenes, Set.of(kept.restore)))
  }

  played
}

// What can be shot of a sheet, and the scenes that are skipped. A scene is kept if any choice of
// the sheet's restorations allows it.
pub fn Model.what_fits(
  self,
  script: Script,
  drafted: CallSheet,
  is_raining: Bool,
) -> (CallSheet, List<Int>) {
  var kept = CallSheet { call: drafted.call, scenes: [] }, skipped = List<Int>()
  for number in drafted.scenes {
    if @shot.has(number) or kept.scenes.has(number) { continue }
    allowed = subsets(drafted.restore)
      .map(restore => CallSheet {
        call: drafted.call,
        scenes: copy kept.scenes + [number],
        restore,
      })
      .filter(sheet => @after(script, sheet, is_raining) is not none)
    if allowed.is_empty() { skipped.push(number) } else { kept = allowed[0] }
  }

  (kept, skipped)
}

fn subsets(labels: [Label]) -> List<List<Label>> {
  var all: List<List<Label>> = [[]]
  for label in labels { all += all.map(subset => copy subset + [label]) }
  all
}
