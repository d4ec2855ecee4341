// A hen as her pen's scene has her, on either side of the hedge. With no scene, she's at rest.
import ./flock { family_of }
import ./play
import ./quail { Demeanor, Quail, demeanor_of }
import ./scenes { Scene }
import ./seating { HenId, Perch }

// Each hen is this much further into her breathing or fidgeting than the one before, so that the
// flock doesn't move as one. Any time would do that doesn't divide those animations' lengths.
const head_start_ms = 370

pub fn face_at(perch: Perch, scene: Scene?) -> Demeanor {
  demeanor_of(scene.map(it => it.moods[perch]) else 0)
}

pub view PennedQuail(hen: HenId, perch: Perch, scene: Scene?) {
  gesture = if play.is_watching and scene?.actor == perch { scene?.gesture } else { none }

  // A negative delay starts an animation partway through.
  <Quail
    family={family_of(hen)}
    demeanor={face_at(perch, scene)}
    gesture={gesture}
    style.--offbeat="{hen * -head_start_ms}ms"
  />
}
