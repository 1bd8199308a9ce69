// Where each head and body is at a moment, which is in steps.
import ./layout { Point }
import ./motion { Motion }
import ../rules/cast { Guest }

// How far the middle of a face is above its neck.
const chin = 40.0

// The tilt is in degrees.
pub data Pose { at: Point, tilt: F64 = 0.0, scale: F64 = 1.0 }

pub fn Pose.transform(self) -> Text {
  "translate({@at.pair()}) rotate({@tilt.to_fixed(1)}) scale({@scale.to_fixed(3)})"
}

pub fn perch(body: Guest) -> Point {
  neck = layout.neck(body)
  Point { ..neck, y: neck.y - chin }
}

// A head rides its body's effort, and leans further to the right for a higher note.
pub fn on_neck(motion: Motion, body: Guest, now: F64) -> Pose {
  effort = motion.effort(body, now)
  lean = F64(motion.latest_from_body(body, now)?.note.key else 4) - 4.0
  rest = perch(body)
  Pose { at: Point { ..rest, y: rest.y - 5.0 * effort }, tilt: 2.5 * lean * effort }
}
