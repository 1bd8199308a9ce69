// Where each head and body is at a moment, which is in steps.
import math { pi }
import ./layout { Point }
import ./motion { Motion }
import ../rules/cast { Guest }

// How far the middle of a face is above its neck.
const chin = 40.0

// The tilt is in degrees.
pub data Pose { at: Point, tilt: F64 = 0.0, scale: F64 = 1.0 }

pub fn Pose.transform(self) -> Text {
  "translate({@at.pair()}) rotate({@tilt.to_fixed(1)}) scale({@scale.to_fixed(3)})"
}

pub fn perch(body: Guest) -> Point {
  neck = layout.neck(body)
  Point { ..neck, y: neck.y - chin }
}

// A head rides its body's effort, and leans further to the right for a higher note.
pub fn on_neck(motion: Motion, body: Guest, now: F64) -> Pose {
  effort = motion.effort(body, now)
  lean = F64(motion.latest_from_body(body, now)?.note.key else 4) - 4.0
  rest = perch(body)
  Pose { at: Point { ..rest, y: rest.y - 5.0 * effort }, tilt: 2.5 * lean * effort }
}

// A head's pose during a voyage, or none if it isn't in the air.
pub fn in_flight(motion: Motion, head: Guest, now: F64) -> Pose? {
  if motion.hovering is some(drop) and drop.head == head { return Pose { at: drop.at } }

  voyage = try motion.voyage
  (from, to) = (voyage.from.body_under(head), voyage.to.body_under(head))
  if (from == to and not voyage.is_for_everyone) or now >= voyage.lands { return none }

  (start, end) = (perch(from), perch(to))
  progress = max((now - voyage.began) / (voyage.lands - voyage.began), 0.0)
  if voyage.drop is some(drop) and drop.head == head {
    return Pose { at: drop.at.toward(end, eased(progress)) }
  }

  arc = (pi * progress).sin()
  ground = start.toward(end, eased(progress))

  // Heads that are going left fly higher, so that they pass over the others.
  height = if end.x < start.x { min(70.0 + 0.25 * (start.x - end.x), 165.0) } else { 55.0 }
  Pose {
    at: Point { ..ground, y: ground.y - height * arc.sqrt() },
    tilt: arc
      * (((end.x - start.x) / 15.0).clamp(-20.0, 20.0) + 5.0 * (now + F64(Int(head))).sin()),
  }
}

fn eased(progress: F64) -> F64 { progress * progress * (3.0 - 2.0 * progress) }
