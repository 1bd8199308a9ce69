// A head's notes, written out on a banner. The tune's notes are round, and keepsakes are diamonds.
import ./layout { Point }
import ../rules/cast { Guest }
import ../rules/notes { Note }

const room = 156.0
const widest_gap = 22.0

// The banner is 212 by 60, around the origin. `lit` is the place of the note that's being sung.
pub view Banner(head: Guest, tune: List<Note>, keepsakes: List<Note>, lit: Int? = none) {
  live notes = tune + keepsakes
  live points = spots(@notes)

  <g class="banner" data-head={head.name}>
    <path class="cream fine" d="M-106-30H106L95 0l11 30H-106l11-30z"/>
    if @notes.is_empty() {
      <text class="ink flat" y="6" text-anchor="middle" font-size="19" font-style="italic">
        "Play me a tune…"
      </text>
    } else {
      <path class="line fine" opacity="0.14" d="M-86-20H86M-86-10H86M-86 0H86M-86 10H86M-86 20H86"/>
      <polyline
        class="line fine"
        stroke={head.color}
        points={@points[..tune.size].map(point => point.pair()).join(" ")}
      />
    }
    for i, note in @notes key i {
      <path
        class="note"
        class.lit={lit == i}
        d={if i < tune.size { "M-5 0a5 5 0 0 0 10 0a5 5 0 0 0-10 0" } else { "M0-8l6 8-6 8-6-8z" }}
        transform="translate({@points[i].pair()}) scale({if lit == i { 1.6 } else { 1.0 }})"
        fill={note.first_singer.color}
        stroke-width="1.1"
      />
    }
  </g>
}

fn spots(notes: [Note]) -> List<Point> {
  gaps = F64(notes.size - 1)
  gap = min(room / max(gaps, 1.0), widest_gap)
  List.filled_by(notes.size, i => Point {
    x: (F64(i) - gaps / 2.0) * gap,
    y: F64(20 - 5 * notes[i].key),
  })
}
