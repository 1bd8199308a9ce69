// A guest's walk down the road, and what's left when they've all gone.
import math { pi }
import ./banner { Banner }
import ./bodies { stature }
import ./figures { FloatingNote, MovingBanner, MovingBody, MovingHead }
import ./heads { Expression, Head }
import ./layout { Point }
import ./poses { Pose }
import ../rules/cast { Guest }
import ../rules/farewell { walk_steps }
import ../rules/memory { Memory }
import ../session

// The share of the walk that it takes to get from a chair to the road.
const to_the_road = 0.25

// `steps` is how far the Dinner says that the guest has walked.
pub view Walker(guest: Guest, steps: Int) {
  live walked = F64(steps - session.dinner.step) + session.now
  live progress = (@walked / F64(walk_steps)).clamp(0.0, 1.0)
  live stride = (@walked * pi / 2.0).sin()
  live feet = Pose { ..footing(guest, @progress), tilt: 2.5 * @stride }
  live neck = layout.neck(guest)

  <g
    class="walker"
    transform="{@feet.transform()} translate({-@neck.x} {-@neck.y - stature})"
    opacity={min(8.0 * (1.0 - @progress), 1.0)}
  >
    <MovingBody guest={guest} stride={@stride}/>
    <MovingBanner guest={guest}/>
    <MovingHead guest={guest}/>
    for echo in session.motion.echoes {
      if echo.head == guest { <FloatingNote echo={echo}/> }
    }
  </g>
}

fn footing(guest: Guest, progress: F64) -> Pose {
  if progress >= to_the_road {
    distance = 0.85 * (progress - to_the_road) / (1.0 - to_the_road)
    return Pose { at: layout.road_middle(distance), scale: layout.road_scale(distance) }
  }

  share = progress / to_the_road
  neck = layout.neck(guest)
  Pose {
    at: Point { ..neck, y: neck.y + stature }.toward(layout.road_middle(0.0), share),
    scale: 1.0 + (layout.road_scale(0.0) - 1.0) * share,
  }
}

// A portrait of each guest, with the notes that they took away.
pub view Souvenirs(memory: Memory) {
  for guest in Guest.all {
    keepsakes = memory.keepsakes(guest)
    tune = memory.tune(guest)
    rise = 34 * (Int(guest) - 2).abs()
    <g class="souvenir" transform="translate({layout.neck(guest).x} {200 + rise})">
      <ellipse class="cream bold" rx="58" ry="66" stroke={guest.color}/>
      <g transform="translate(0 10) scale(0.74)">
        <Head guest={guest} expression={Expression { eyes_shut: true }} keepsakes={keepsakes}/>
      </g>
      if not tune.is_empty() or not keepsakes.is_empty() {
        <g transform="translate(0 86)"><Banner head={guest} tune={tune} keepsakes={keepsakes}/></g>
      }
    </g>
  }
}
