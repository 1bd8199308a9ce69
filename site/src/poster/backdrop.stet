// The field behind the table. The sun goes down a little with each course.
import ./layout { Point, horizon }
import ../rules/cast { Guest }
import ../rules/courses { Course }

const ray_count = 20
const road_samples = 60

pub view Backdrop(course: Course, spotlit: Guest?) {
  <svg
    class="backdrop {course.name}"
    viewBox="0 0 {layout.width} {layout.height}"
    aria-hidden="true"
  >
    <rect class="sky" y="-400" width={layout.width} height="920"/>
    <g transform="translate(600 {horizon})">
      for i in 0..ray_count {
        <path class="ray" d="M0 0L-78-1000H78z" transform="rotate({i * 360 / ray_count})"/>
      }
      <g class="sun" style.translate="0 {Int(course) * 12 - 50}px">
        <circle r="128" opacity="0.35"/>
        <circle r="104"/>
      </g>
    </g>
    <path class="cloud" d="M-10 200h150q4-20-20-20q-6-24-34-18q-22-22-46 2q-30-6-50 14z"/>
    <path class="cloud" d="M1210 214h-130q-4-18 20-19q8-22 32-15q24-22 44 1q22-4 34 8z"/>
    <path class="hills" d="M0 262q110-36 250 2t270 38h160q130-8 250-40t270 4v120H0z"/>
    <path class="field" d="M0 318q300-20 600-18t600 14v210H0z"/>
    <path class="lawn" d="M0 392q280-44 600-22t600 6v150H0z"/>
    <path class="road" d={road_outline()}/>
    <Tent/>
    <Wagon/>
    for (x, y) in [(478, 310), (499, 307), (702, 306), (30, 330), (1150, 322), (1174, 328)] key x {
      <path class="poplar" d="M{x} {y}v-7q-13-8 1-46q14 38 2 46v7z"/>
    }
    if spotlit is some(guest) {
      <path
        class="spotlight"
        d="M-12-200h24L120 480h-240z"
        style.translate="{layout.neck(guest).x}px 0"
      />
    }
  </svg>
}

view Tent() {
  <g class="far" transform="translate(285 316) scale(0.9)">
    <path class="canvas" d="M-48 0l4-28q30-10 44-36q14 26 44 36l4 28z"/>
    <path
      class="stripe"
      d="M0-64q-8 24-28 36h18zM0-64q8 24 28 36h-18zM-28-28l-2 28h-9l3-28zM28-28l2 28h9l-3-28z"
    />
    <path class="stripe" d="M0-64v-18l16 5-16 5M-44-28h88"/>
    <path class="door" d="M-11 0q8-10 11-24q3 14 11 24z"/>
  </g>
}

view Wagon() {
  <g class="far" transform="translate(928 312)">
    <path class="stripe" d="M-24-8v-24h48v24z"/>
    <path class="canvas" d="M-29-31q29-16 58 0zM-6-26h12v10h-12z"/>
    <circle class="canvas" cx="-14" cy="-6" r="7"/>
    <circle class="canvas" cx="14" cy="-6" r="7"/>
  </g>
}

fn road_outline() -> Text {
  edges = road_edge(-1.0) + road_edge(1.0).reversed()
  "M{edges.join("L")}z"
}

fn road_edge(side: F64) -> List<Text> {
  List.filled_by(road_samples + 1, i => {
    distance = F64(i) / F64(road_samples)
    middle = layout.road_middle(distance)
    Point { ..middle, x: middle.x + side * 150.0 * layout.road_scale(distance) }.pair()
  })
}
