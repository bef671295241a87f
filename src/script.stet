// A script as the commission hands it out: its scenes, what each one needs, and what things cost.
import json { Json }
import ./clock_time { ClockTime }

pub const shooting_days = 20
pub const max_scenes = 120
pub const max_changes = 20

pub type DayNumber = Int where 1 <= it <= shooting_days
pub type SceneNumber = Int where 1 <= it <= max_scenes
pub type Price = Int where 0 <= it <= 1_000_000  // in whole pounds, like all money here
pub type Budget = Int where 0 <= it <= 1_000_000_000
pub type Percent = Int where 0 <= it <= 100
pub type Kilometers = Int where -200 <= it <= 200
pub type Eighths = Int where 1 <= it <= 160  // Scripts are measured in eighths of a page.
pub type SceneMinutes = Int where 1 <= it <= 720

// What a script calls an actor, a place or a change.
pub type Label = Text where 1 <= it.size <= 40
pub type Words = Text where 1 <= it.size <= 400
pub type Days = List<DayNumber> where it.size <= shooting_days
pub type Cast = List<Label> where it.size <= 30

pub data Actor { id: Label, name: Words, day_rate: Price, away: Days = [] }

// Places are measured from the unit base, where each day starts and ends.
pub data Place {
  id: Label,
  name: Words,
  is_indoors: Bool,
  east_km: Kilometers,
  north_km: Kilometers,
  closed: Days = [],
}

pub type Light = dawn | day | dusk | night | any

pub data Scene {
  number: SceneNumber,  // Scenes are numbered in the order of the story.
  place: Label,
  light: Light,
  cast: Cast,
  eighths: Eighths,
  minutes: SceneMinutes,  // how long it takes to shoot
  action: Words,
}

pub type Subject = actor(Label) | place(Label)

// A story event, in `scene`, that permanently changes a set or an actor's look.
pub data Change {
  id: Label,
  scene: SceneNumber,
  subject: Subject,
  what: Words,
  restore_cost: Price,
}

pub data Rates { crew_day: Price, overtime_quarter_hour: Price, km: Price, unshot_eighth: Price }

pub type Sunrise = ClockTime where 4 * 60 <= it.minute <= 10 * 60, "must be from 04:00 to 10:00"
pub type Sunset = ClockTime where 15 * 60 <= it.minute <= 22 * 60, "must be from 15:00 to 22:00"
pub type Drift = Int where -3 <= it <= 3

// The sun's times are for day 1. Each day it rises `drift_minutes` later and sets that much
// earlier.
pub data Season { sunrise: Sunrise, sunset: Sunset, drift_minutes: Drift, rain_percent: Percent }

pub type Actors = List<Actor> where it.size <= 30
pub type Places = List<Place> where it.size <= 40
pub type Scenes = List<Scene> where 1 <= it.size <= max_scenes
pub type Changes = List<Change> where it.size <= max_changes

pub data Script {
  title: Words,
  logline: Words,
  budget: Budget,
  rates: Rates,
  season: Season,
  actors: Actors,
  places: Places,
  changes: Changes = [],
  scenes: Scenes,
}

pub Script is Json

// These three are for names and numbers that are known to be the script's own.
pub fn Script.actor(self, id: Str) -> read Actor {
  claim result.id == id and @actors.has(result)

  @actors.first_where(actor => actor.id == id) else panic("a sound script lists its actors")
}

pub fn Script.place(self, id: Str) -> read Place {
  claim result.id == id and @places.has(result)

  @places.first_where(place => place.id == id) else panic("a sound script lists its places")
}

pub fn Script.scene(self, number: SceneNumber) -> read Scene {
  claim if @is_numbered_in_order() { result.number == number }

  @scenes[number - 1]
}

pub spec fn Script.has_scene(self, scene: Scene) -> Bool { @scenes.get(scene.number - 1) == scene }

pub spec fn Script.is_numbered_in_order(self) -> Bool {
  every at, scene in @scenes { scene.number == at + 1 }
}

pub fn Script.eighths_in(self, scenes: [SceneNumber]) -> Int {
  scenes.sum(number => Int(@scene(number).eighths))
}

pub fn Scene.shows(self, subject: Subject) -> Bool {
  match subject {
    :actor(id) => @cast.has(id)
    :place(id) => @place == id
  }
}

// Says why the script's parts don't fit together, or returns none if they do.
pub fn Script.flaw(self) -> Text? {
  claim if result is none { @is_numbered_in_order() }

  if repeated(@actors.map(actor => actor.id)) is some(id) { return "Two actors are called {id}." }
  if repeated(@places.map(place => place.id)) is some(id) { return "Two places are called {id}." }
  if repeated(@changes.map(change => change.id)) is some(id) {
    return "Two changes are called {id}."
  }

  for at, scene in @scenes {
    if scene.number != at + 1 { return "Scene {scene.number} should be numbered {at + 1}." }
    if not @places.any(place => place.id == scene.place) {
      return "Scene {scene.number} is set in {scene.place}, which isn't one of the places."
    }

    if repeated(scene.cast) is some(id) { return "Scene {scene.number} lists {id} twice." }
    if scene.cast.first_where(id => not @actors.any(actor => actor.id == id)) is some(id) {
      return "Scene {scene.number} needs {id}, who isn't one of the actors."
    }
  }

  for change in @changes {
    if not (@scenes.get(change.scene - 1) is some(scene) and scene.shows(change.subject)) {
      return "The change {change.id} must happen in a scene that shows what it changes."
    }
  }

  none
}

fn repeated(labels: [Label]) -> Label? {
  for at, label in labels {
    if labels[..at].has(label) { return label }
  }

  none
}
