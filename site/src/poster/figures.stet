// The guests as they are at this moment. These views follow the clock, and the drawings that they
// use are redrawn only when their arguments change.
import ./banner { Banner }
import ./bodies { Body }
import ./heads { Expression, Head, Wings }
import ./layout { Point }
import ./motion { Echo, float_steps }
import ./poses { Pose }
import ../controls/handles
import ../rules/cast { Guest }
import ../session

pub view MovingBody(guest: Guest, stride: F64 = 0.0) {
  live latest = session.motion.latest_from_body(guest, session.now)

  <g transform="translate({layout.neck(guest).pair()})">
    <Body
      guest={guest}
      effort={session.motion.effort(guest, session.now)}
      throw={if @latest is some(echo) { min(session.now - echo.began, 1.0) } else { 1.0 }}
      stride={stride}
    />
  </g>
}

pub fn airborne_pose(head: Guest) -> Pose? {
  if handles.carried_at(head) is some(at) { return Pose { at, scale: 1.1 } }
  poses.in_flight(session.motion, head, session.now)
}

// Where a head is, without the nodding that its banner and its notes shouldn't share.
pub fn position(head: Guest) -> Point {
  airborne_pose(head)?.at else poses.perch(session.dinner.seating.body_under(head))
}

pub view MovingHead(guest: Guest) {
  live body = session.dinner.seating.body_under(guest)
  live keepsakes = session.dinner.memory.keepsakes(guest)
  live airborne = airborne_pose(guest)
  live pose = @airborne else poses.on_neck(session.motion, @body, session.now)
  live latest = session.motion.latest_from_head(guest, session.now)

  // Everyone looks at the guest who's being taught, and shuts their eyes to sing.
  live expression = Expression {
    mouth: @latest?.swell(session.now, 0.3) else 0.0,
    gaze: F64((Int(session.dinner.picked else @body) - Int(@body)).clamp(-1, 1)),
    eyes_shut: @latest is some(echo) and session.now < (echo.ends else session.now) + 2.0,
  }

  <g class="head" data-head={guest.name} transform={@pose.transform()}>
    if @airborne is not none { <Wings flap={22.0 * (3.0 * session.now).sin()}/> }
    <Head guest={guest} expression={@expression} keepsakes={@keepsakes}/>
  </g>
}

pub view MovingBanner(guest: Guest) {
  live tune = session.dinner.memory.tune(guest)
  live keepsakes = session.dinner.memory.keepsakes(guest)
  live head = position(guest)
  live latest = session.motion.latest_from_head(guest, session.now)

  if not @tune.is_empty() or not @keepsakes.is_empty() or session.dinner.listener() == guest {
    <g transform="translate({@head.x} {max(@head.y - 126.0, 36.0)})">
      <Banner
        head={guest}
        tune={@tune}
        keepsakes={@keepsakes}
        lit={@latest?.if_sounding(session.now)?.place}
      />
    </g>
  }
}

// Each note drifts up from its singer's mouth, in the color of whoever sang it first.
pub view FloatingNote(echo: Echo) {
  live age = (session.now - echo.began) / float_steps
  live side = if echo.id % 2 == 0 { 1.0 } else { -1.0 }
  live drift = Point {
    x: @side * (50.0 + 45.0 * @age),
    y: 15.0 - (55.0 + 5.0 * F64(echo.note.key)) * @age,
  }

  if 0.0 <= @age < 1.0 and echo.as_heard() is not none {
    <path
      class="floating-note"
      d="M2 0v-24q3 8 10 10q5 5 0 11q1-8-7-10V2q-1 7-9 7q-7 0-6-6q3-7 12-3z"
      transform="translate({position(echo.head).pair()}) {Pose { at: @drift, tilt: 20.0 * @side * @age }.transform()}"
      fill={echo.note.first_singer.color}
      opacity={min(3.0 - 3.0 * @age, 1.0)}
    />
  }
}
