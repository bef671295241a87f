// Why a call sheet can't be shot.
import ./clock_time { ClockTime }
import ./script { Label, Light, SceneNumber }

pub type Refusal =
  | too_little_rest(earliest: ClockTime)
  | no_such_scene(scene: SceneNumber)
  | already_shot(scene: SceneNumber)
  | outdoors_in_rain(scene: SceneNumber)
  | place_closed(scene: SceneNumber, place: Label)
  | actor_away(scene: SceneNumber, actor: Label)
  | misses_light(scene: SceneNumber, light: Light)
  | day_too_long(scene: SceneNumber)

pub fn Refusal.code(self) -> Str {
  match self {
    :too_little_rest(..) => "too_little_rest"
    :no_such_scene(..) => "no_such_scene"
    :already_shot(..) => "already_shot"
    :outdoors_in_rain(..) => "outdoors_in_rain"
    :place_closed(..) => "place_closed"
    :actor_away(..) => "actor_away"
    :misses_light(..) => "misses_light"
    :day_too_long(..) => "day_too_long"
  }
}

pub fn Refusal.message(self) -> Text {
  match self {
    :too_little_rest(earliest) => "The unit needs 12 hours' rest, which lasts until {earliest}."
    :no_such_scene(scene) => "The script has no scene {scene}."
    :already_shot(scene) => "Scene {scene} would be shot twice."
    :outdoors_in_rain(scene) => "Scene {scene} is outdoors, so it can't be shot in the rain."
    :place_closed(scene, place) => "Scene {scene} is set in {place}, which is closed that day."
    :actor_away(scene, actor) => "Scene {scene} needs {actor}, who is away that day."
    :misses_light(scene, light) => "Scene {scene} wouldn't be finished before {light} ends."
    :day_too_long(scene) => "After scene {scene}, the unit can't be back within 14 hours of its call."
  }
}
