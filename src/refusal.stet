// Why a call sheet can't be shot.
import ./script { Light, SceneNumber }

pub type Refusal =
  | misses_light(scene: SceneNumber, light: Light)
  | day_too_long(scene: SceneNumber)

pub fn Refusal.code(self) -> Str {
  match self {
    :misses_light(..) => "misses_light"
    :day_too_long(..) => "day_too_long"
  }
}

pub fn Refusal.message(self) -> Text {
  match self {
    :misses_light(scene, light) => "Scene {scene} wouldn't be finished before {light} ends."
    :day_too_long(scene) => "After scene {scene}, the unit can't be back within 14 hours of its call."
  }
}
