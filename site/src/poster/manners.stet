// A hushed place has a napkin, and a toasted head has glasses raised to it. Either is drawn in
// dashes while it waits for its beat, to come or to go.
import math { pi }
import ./figures
import ./layout { Point }
import ./poses
import ./tableware { Napkin, WineGlass }
import ../rules/cast { Guest }
import ../session

const ray_count = 14
const sunburst = sunburst_points()

type Stage = coming | here | going

table stage_of(is_asked: Bool, is_in_force: Bool) -> Stage? {
  true  | false => :coming
  true  | true  => :here
  false | true  => :going
  false | false => none
}

live asked = session.dinner.hushing.asked
live in_force = session.dinner.hushing.in_force

fn toast_to(head: Guest) -> Stage? { stage_of(@asked.toasted == head, @in_force.toasted == head) }

// It covers the mouth, but drops to a bib for a head that's toasted, being taught or in the air.
pub view PlaceNapkin(place: Guest) {
  live head = session.dinner.seating.head_on(place)
  live is_lowered = @in_force.toasted == @head
    or session.dinner.lesson?.head == @head
    or figures.airborne_pose(@head) is not none

  if stage_of(@asked.is_hushed(place), @in_force.is_hushed(place)) is some(stage) {
    <g transform={poses.on_neck(session.motion, place, session.now).transform()}>
      <g class="napkin {stage.name}" class.lowered={@is_lowered} data-place={place.name}>
        <Napkin/>
      </g>
    </g>
  }
}

// This goes behind the guests.
pub view Sunburst(head: Guest) {
  if toast_to(head) is some(stage) {
    <polygon
      class="cream fine sunburst {stage.name}"
      transform="translate({figures.position(head).pair()})"
      points={sunburst}
    />
  }
}

pub view RaisedGlasses(head: Guest) {
  if toast_to(head) is some(stage) {
    <g
      class="raised-glasses {stage.name}"
      data-to={head.name}
      transform="translate({figures.position(head).pair()})"
    >
      for side in [-1, 1] {
        <g transform="scale({side} 1) translate(98 24) rotate(-18) scale(1.4)">
          <WineGlass/>
          <path class="line fine" d="M-12-56l-4-7M0-57v-8M12-56l4-7"/>
        </g>
      }
    </g>
  }
}

fn sunburst_points() -> Text {
  List
    .filled_by(2 * ray_count, i => {
      (angle, reach) = (pi * F64(i) / F64(ray_count), if i % 2 == 0 { 94.0 } else { 70.0 })
      Point { x: reach * angle.sin(), y: reach * angle.cos() - 6.0 }.pair()
    })
    .join(" ")
}
