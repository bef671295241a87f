// Why a call sheet can't be shot.
import ./clock_time { ClockTime }
import ./script { Label, Light, Price, SceneNumber }

pub type Refusal =
  | too_little_rest(earliest: ClockTime)
  | no_such_scene(scene: SceneNumber)
  | already_shot(scene: SceneNumber)
  | outdoors_in_rain(scene: SceneNumber)
  | place_closed(scene: SceneNumber, place: Label)
  | actor_away(scene: SceneNumber, actor: Label)
  | not_changed_yet(scene: SceneNumber, change: Label, happens_in: SceneNumber)
  | needs_restoring(scene: SceneNumber, change: Label, cost: Price)
  | nothing_to_restore(change: Label)
  | misses_light(scene: SceneNumber, light: Light)
  | day_too_long(scene: SceneNumber)

pub fn Refusal.code(self) -> Str {
  match self {
    :too_little_rest(..) => "too_little_rest"
    :no_such_scene(..) => "no_such_scene"
    :already_shot(..) => "already_shot"
    :outdoors_in_rain(..) => "outdoors_in_rain"
    :place_closed(..) => "place_closed"
    :actor_away(..) => "actor_away"
    :not_changed_yet(..) => "not_changed_yet"
    :needs_restoring(..) => "needs_restoring"
    :nothing_to_restore(..) => "nothing_to_restore"
    :misses_light(..) => "misses_light"
    :day_too_long(..) => "day_too_long"
  }
}

pub fn Refusal.message(self) -> Text {
  match self {
    :too_little_rest(earliest) => "The unit needs 12 hours' rest, which lasts until {earliest}."
    :no_such_scene(scene) => "The script has no scene {scene}."
    :already_shot(scene) => "Scene {scene} would be shot twice."
    :outdoors_in_rain(scene) => "Scene {scene} is outdoors, so rain calls for an indoor fallback."
    :place_closed(scene, place) => "Scene {scene} is set in {place}, which is closed that day."
    :actor_away(scene, actor) => "Scene {scene} needs {actor}, who is away that day."
    :not_changed_yet(scene, change, happens_in) =>
      "Scene {scene} comes after the {change}, so scene {happens_in} has to be shot first."
    :needs_restoring(scene, change, cost) =>
      "Scene {scene} comes before the {change}. List that in `restore` to undo it for £{cost}."
    :nothing_to_restore(change) => "None of these scenes needs the {change} undone."
    :misses_light(scene, light) => "Scene {scene} wouldn't be finished before {light} ends."
    :day_too_long(scene) =>
      "After scene {scene}, the unit can't be back within 14 hours of its call."
  }
}
