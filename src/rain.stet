// What rain leaves of a plan that has no fallback.
import ./continuity
import ./diary { CallSheet, Diary }
import ./script { SceneNumber, Script }

// The plan without its outdoor scenes. A story event that's rained off takes with it the scenes
// that wait for it, since they'd have the wrong look.
pub fn indoor_part(script: Script, diary: Diary, plan: CallSheet) -> CallSheet {
  claim result.call == plan.call
  claim every number in result.scenes { plan.scenes.has(number) }
  claim every id in result.restore { plan.restore.has(id) }

  // An indoor scene is only left out if it waits for a story event that hasn't been shot.
  claim every at, number in plan.scenes {
    result.scenes.has(number) or is_rained_off(script, diary, plan, at, result.scenes)
  }

  var shot = diary.shot_scenes(), scenes = List<SceneNumber>()
  for at, number in plan.scenes {
    invariant shot == diary.shot_scenes() + scenes
    invariant every i in 0..at {
      scenes.has(plan.scenes[i]) or is_rained_off(script, diary, plan, i, scenes)
    }

    scene = script.scene(number)
    if script.place(scene.place).is_indoors and continuity.awaited(script, shot, scene).is_empty() {
      scenes.push(number)
      shot.push(number)
    }
  }

  plan.cut_to(script, diary, scenes)
}

// Whether the plan's scene at this position is outdoors, or waits for a story event that's neither
// in the diary nor `kept` before it.
spec fn is_rained_off(
  script: Script,
  diary: Diary,
  plan: CallSheet,
  at: Int,
  kept: [SceneNumber],
) -> Bool {
  scene = script.scene(plan.scenes[at])
  not script.place(scene.place).is_indoors or any change in script.changes {
    continuity.needs_new_look(scene, change)
      and not diary.shot_scenes().has(change.scene)
      and (not kept.has(change.scene) or plan.scenes[at..].has(change.scene))
  }
}
