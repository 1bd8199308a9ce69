// The five heads. Each is drawn around the middle of its face, and wears its guest's color.
import ../rules/cast { Guest }
import ../rules/notes { Note }

// `mouth` runs from shut at 0 to wide open at 1, and `gaze` from left at -1 to right at 1.
pub data Expression { mouth: F64 = 0.0, gaze: F64 = 0.0, eyes_shut: Bool = false }

pub view Head(guest: Guest, expression: Expression, keepsakes: List<Note>) {
  <g style.color={guest.color}>
    <circle class="skin {guest.name}" cx="-39" cy="4" r="8"/>
    <circle class="skin {guest.name}" cx="39" cy="4" r="8"/>
    match guest {
      :strongman => <Strongman expression={expression}/>
      :juggler => <Juggler expression={expression}/>
      :seer => <Seer expression={expression}/>
      :clown => <Clown expression={expression}/>
      :wire_walker => <WireWalker expression={expression}/>
    }
    for i, note in keepsakes key i {
      <path
        class="earring"
        d="M{if i % 2 == 0 { -44 } else { 44 }} {10 + i / 2 * 20}l8 10-8 10-8-10z"
        fill={note.first_singer.color}
      />
    }
  </g>
}

view Strongman(expression: Expression) {
  <path class="skin strongman" d="M-35-14c0-46 70-46 70 0l5 30q0 32-40 32t-40-32z"/>
  <path class="own" d="M-32-31q32-12 64 0l3 14q-35-11-70 0zM34-24l20-14-1 14zM34-23l21 5-10 9z"/>
  <path class="gleam" d="M-16-40q7-4 14-4"/>
  <path class="line bold" d="M-25-13l17-2M25-13l-17-2"/>
  <Cheeks/>
  <Eyes expression={expression}/>
  <Mouth open={expression.mouth} y={33.0} width={11.0} height={11.0}/>
  <path
    class="ink"
    d="M0 18c-14-8-22 8-34 5c-8-2-9-9-5-13c-12 4-9 22 7 22q20 0 32-8q12 8 32 8c16 0 19-18 7-22c4 4 3 11-5 13c-12 3-20-13-34-5z"
  />
  <path class="skin strongman" d="M-4 2q-10 16 4 16t4-16"/>
}

view Juggler(expression: Expression) {
  <path class="skin juggler" d="M-36-18h72q6 56-36 62q-42-6-36-62z"/>
  <path class="cream" d="M-16-28q2-30 22-44q-2 22 12 44z"/>
  <path class="own" d="M-38-20q-6-18-24-12q16-38 62 2q46-40 62-2q-18-6-24 12z"/>
  <path class="own" d="M-39-24q39-14 78 0v10q-39-12-78 0z"/>
  <circle class="cream" cx="-63" cy="-27" r="6"/>
  <circle class="cream" cx="63" cy="-27" r="6"/>
  <circle class="own" cx="8" cy="-74" r="6"/>
  <Cheeks/>
  <Eyes expression={expression}/>
  <path class="line" d="M-4 13q4 4 8 0M-26 13h0M-20 17h0M-27 20h0M26 13h0M20 17h0M27 20h0"/>
  <path class="line" d="M-13 25q13 10 26 0"/>
  <Mouth open={expression.mouth} y={29.0} width={13.0} height={8.0}/>
}

view Seer(expression: Expression) {
  <path class="cream" d="M-36-20q-16 14-6 26h84q10-12-6-26z"/>
  <path class="skin seer" d="M-35-22h70q6 58-35 68q-41-10-35-68z"/>
  <path class="own" d="M0-26q-20 6-38 20c-24-44 10-62 38-62s62 18 38 62q-18-14-38-20z"/>
  <path class="line fine" d="M0-28q-22-8-43 2M0-28q22-8 43 2M0-32q-12-22-32-23M0-32q12-22 32-23"/>
  <path class="cream" d="M5-52a13 13 0 1 0 8 19a11 11 0 0 1-8-19z"/>
  <path class="line fine" d="M-24-9q8-7 16-3M24-9q-8-7-16-3M2 2l4 15h-8"/>
  <Cheeks/>
  <Eyes expression={expression}/>
  <path class="own fine" d="M-10 29q6-7 10-3q4-4 10 3q-10 10-20 0z"/>
  <path class="line" d="M19 27h0"/>
  <Mouth open={expression.mouth} y={30.0} width={6.0} height={8.0}/>
}

view Clown(expression: Expression) {
  <path
    class="own"
    d="M-30-30c-20-10-30 8-20 14c-12 8-2 22 12 14h76c14 8 24-6 12-14c10-6 0-24-20-14z"
  />
  <path class="skin clown" d="M-36-8c0-44 72-44 72 0q2 54-36 54t-36-54z"/>
  <path class="own" d="M-26-33l12-46l38 42q-24 12-50 4z"/>
  <circle class="cream" cx="-14" cy="-79" r="6"/>
  <circle class="cream fine" cx="-5" cy="-48" r="4"/>
  <path class="line fine" d="M-26-11q10-2 16-11M26-11q-10-2-16-11"/>
  <path class="own flat" d="M-18 9q-8 14 0 14t0-14z"/>
  <Eyes expression={expression}/>
  <path class="line" d="M-12 35q12-9 24 0"/>
  <Mouth open={expression.mouth} y={33.0} width={12.0} height={9.0}/>
  <circle class="own" cy="13" r="9"/>
}

view WireWalker(expression: Expression) {
  <path
    class="own"
    d="M2-40q-32-12-26-40q22 8 26 40q-12-34 8-48q12 24-8 48q8-32 36-32q-4 26-36 32z"
  />
  <path class="ink" d="M-38 20c-24-88 100-88 76 0z"/>
  <path class="skin wire_walker" d="M-33-6q22-6 33-20q11 14 33 20q2 42-33 51q-35-9-33-51z"/>
  <path class="own" d="M-40-20q40-34 80 0l1 10q-41-34-82 0z"/>
  <circle class="cream" cy="-33" r="7"/>
  <Cheeks/>
  <Eyes expression={expression}/>
  <path class="line fine" d="M-22-2l-5-3M22-2l5-3M-4 16q4 3 8 0"/>
  <path class="lips fine" d="M-10 27q6-4 10-2q4-2 10 2q-10 12-20 0z"/>
  <Mouth open={expression.mouth} y={30.0} width={8.0} height={10.0}/>
}

view Cheeks() {
  <circle class="blush" cx="-23" cy="16" r="8"/>
  <circle class="blush" cx="23" cy="16" r="8"/>
}

view Eyes(expression: Expression) {
  if expression.eyes_shut {
    <path class="line" d="M-22 0q7 6 14 0M8 0q7 6 14 0"/>
  } else {
    <path class="cream fine" d="M-23 0q8-12 16 0q-8 9-16 0zM7 0q8-12 16 0q-8 9-16 0z"/>
    <circle class="ink" cx={-15.0 + 3.0 * expression.gaze} cy="-1" r="2.4"/>
    <circle class="ink" cx={15.0 + 3.0 * expression.gaze} cy="-1" r="2.4"/>
  }
}

view Mouth(open: F64, y: F64, width: F64, height: F64) {
  if open > 0.0 {
    <ellipse class="mouth" cy={y} rx={width} ry={height * open}/>
  }
}

// A head that's off its neck has these behind its ears. `flap` is in degrees.
pub view Wings(flap: F64) {
  for side in [-1, 1] {
    <path
      class="cream"
      d="M36 0q18-30 62-32q0 14-14 18q4 10-12 13q0 10-16 9q-8 8-20 2z"
      transform="scale({side} 1) rotate({flap} 36 4)"
    />
  }
}
