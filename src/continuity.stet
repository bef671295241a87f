// Sets and looks that the story changes for good. A change happens when its scene is shot.
import ./refusal { Refusal }
import ./script { Change, Label, Scene, SceneNumber, Script }

// These two compare numbers before they search a cast, for speed. The forecast asks them of every
// scene and change, for each day that it tries.
pub fn needs_old_look(scene: Scene, change: Change) -> Bool {
  scene.number < change.scene and scene.shows(change.subject)
}

pub fn needs_new_look(scene: Scene, change: Change) -> Bool {
  scene.number > change.scene and scene.shows(change.subject)
}

// The changes that have to happen before the scene can be shot.
pub fn awaited(script: Script, shot: [SceneNumber], scene: Scene) -> List<Change> {
  script.changes.filter(change => needs_new_look(scene, change) and not shot.has(change.scene))
}

// The changes that have to be undone to shoot the scene.
pub fn to_restore(script: Script, shot: [SceneNumber], scene: Scene) -> List<Change> {
  script.changes.filter(change => needs_old_look(scene, change) and shot.has(change.scene))
}

// Whether each of `scenes` has the look that the story gives it, if they follow those in `shot`.
pub spec fn is_kept(
  script: Script,
  shot: [SceneNumber],
  scenes: [SceneNumber],
  restored: [Label],
) -> Bool {
  every at, number in scenes {
    looks_right(script, shot + scenes[..at], script.scene(number), restored)
  }
}

pub spec fn looks_right(
  script: Script,
  shot: [SceneNumber],
  scene: Scene,
  restored: [Label],
) -> Bool {
  every change in script.changes {
    if is_on_camera(scene, change) and scene.number != change.scene {
      if shot.has(change.scene) {
        change.scene < scene.number or restored.has(change.id)
      } else {
        scene.number < change.scene
      }
    }
  }
}

spec fn is_on_camera(scene: Scene, change: Change) -> Bool {
  change.subject == :place(scene.place) or any id in scene.cast { change.subject == :actor(id) }
}

// Whether one of `scenes` comes before the change `id` in the story, and is shot after it.
pub spec fn is_in_the_way(
  script: Script,
  shot: [SceneNumber],
  scenes: [SceneNumber],
  id: Label,
) -> Bool {
  any at, number in scenes {
    any change in script.changes {
      change.id == id
        and is_on_camera(script.scene(number), change)
        and script.scene(number).number < change.scene
        and (shot + scenes[..at]).has(change.scene)
    }
  }
}

// Fails unless the scene would look right, once the changes in `restore` are undone for it.
pub fn check(script: Script, shot: [SceneNumber], scene: Scene, restore: [Label]) {
  claim succeeds == looks_right(script, shot, scene, restore)

  for change in script.changes {
    has_happened = shot.has(change.scene)
    if needs_new_look(scene, change) and not has_happened {
      fail Refusal.not_changed_yet(scene.number, change.id, change.scene)
    }

    if needs_old_look(scene, change) and has_happened and not restore.has(change.id) {
      fail Refusal.needs_restoring(scene.number, change.id, change.restore_cost)
    }
  }
}

// Whether `ids` has each change that's in the way of one of `scenes`.
spec fn is_complete(
  script: Script,
  shot: [SceneNumber],
  scenes: [SceneNumber],
  ids: [Label],
) -> Bool {
  every at, number in scenes {
    every change in script.changes {
      if needs_old_look(script.scene(number), change) and (shot + scenes[..at]).has(change.scene) {
        ids.has(change.id)
      }
    }
  }
}

// The ids of the changes that have to be undone to shoot `scenes` in order, after those in `shot`.
pub fn restorations(script: Script, shot: [SceneNumber], scenes: [SceneNumber]) -> List<Label> {
  claim every id in result { is_in_the_way(script, shot, scenes, id) }
  claim is_complete(script, shot, scenes, result)

  var so_far = copy shot, ids = List<Label>()
  for number in scenes {
    invariant every id in ids { is_in_the_way(script, shot, scenes, id) }

    for change in to_restore(script, so_far, script.scene(number)) { ids.push_unique(change.id) }
    so_far.push(number)
  }

  ids
}

// The price of each change that's listed, taken once, and of no other.
pub spec fn price_of(script: Script, restore: [Label]) -> Int {
  script.changes.filter(change => restore.has(change.id)).sum(change => change.restore_cost)
}

// A restoration is paid for once a day, however many scenes use it.
pub fn cost_of(script: Script, restore: [Label]) -> Int {
  claim result == price_of(script, restore)

  script.changes.sum(change => if restore.has(change.id) { Int(change.restore_cost) } else { 0 })
}
