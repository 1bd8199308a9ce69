// The five bodies. Each is drawn downward from the top of its neck. `effort` runs from 0 at rest to
// 1 at the height of a note, `throw` from 0 to 1 as a note begins, and `stride` from -1 to 1.
import math { pi }
import ../rules/cast { Guest }

// The distance from the neck to the soles.
pub const stature = 270.0

pub view Body(guest: Guest, effort: F64, throw: F64, stride: F64) {
  <g style.color={guest.color}>
    <Leg side={-1} lift={max(stride, 0.0)}/>
    <Leg side={1} lift={max(-stride, 0.0)}/>
    <path class="skin {guest.name}" d="M-13 0v34h26V0z"/>
    <ellipse class="wood" rx="13" ry="4"/>
    <path class="wood" d="M-4 0v-12q4-4 8 0V0"/>
    match guest {
      :strongman => <Strongman effort={effort}/>
      :juggler => <Juggler effort={effort} throw={throw}/>
      :seer => <Seer effort={effort}/>
      :clown => <Clown effort={effort}/>
      :wire_walker => <WireWalker effort={effort}/>
    }
  </g>
}

view Leg(side: Int, lift: F64) {
  <g transform="scale({side} 1) translate(0 {-22.0 * lift})">
    <path class="own" d="M2 145h36l-9 110h-19z"/>
    <path class="ink" d="M9 244h21v12q22 2 22 14h-43z"/>
  </g>
}

// An arm is a thick line over a thicker one, which outlines it.
view Arm(guest: Guest, path: Str) {
  <path class="arm-outline" d={path}/>
  <path class="arm {guest.name}" d={path}/>
}

view Strongman(effort: F64) {
  <g transform="translate(0 {-9.0 * effort})">
    for side in [-1, 1] {
      <g transform="scale({side} 1) rotate({-13.0 * effort} 55 45)">
        <path
          class="skin strongman"
          d="M48 28q26-6 34 22q10-6 16 2l-3-30q-12-6-8-19q14-14 27-1q5 10-1 19q16 36 10 58q-26 22-70 8z"
        />
        <path class="own" d="M94 20h20l4 13h-22z"/>
        <path class="line fine" d="M82 50q-6 4-7 10M96-1v8M104-2v8"/>
      </g>
    }
    <path
      class="skin strongman"
      d="M-20 12q-14 14-42 18q-4 60 18 130h88q22-70 18-130q-28-4-42-18z"
    />
    <path
      class="own"
      d="M-46 27l14-5q4 40 32 40t32-40l14 5q-2 36 14 48l-16 95h-88l-16-95q16-12 14-48z"
    />
    <path class="cream fine" d="M-58 84h116l-2 13h-112zM-54 110h108l-2 13h-104z"/>
    <path class="line fine" d="M-8 44q4-6 6 2M4 42q6-4 5 5"/>
  </g>
}

view Juggler(effort: F64, throw: F64) {
  for side in [-1, 1] {
    <g transform="scale({side} 1) rotate({-14.0 * effort} 28 36)">
      <Arm guest={:juggler} path="M28 36l22 44l26-12"/>
      <circle class="skin juggler" cx="80" cy="65" r="9"/>
    </g>
  }
  <path class="own" d="M-32 26q32-12 64 0l6 130h-76z"/>
  <path
    class="cream fine"
    d="M-17 54l16 24-16 24-16-24zM17 54l16 24-16 24-16-24zM-17 102l16 24-16 24-16-24zM17 102l16 24-16 24-16-24z"
  />
  <path
    class="cream"
    d="M-14 14l-28 20 20 1-2 17 15-10 9 14 9-14 15 10-2-17 20-1-28-20q-14 8-28 0z"
  />
  for ball in 0..3 {
    // Each note moves the oranges a third of the way round.
    angle = 2.0 * pi * (throw + F64(ball)) / 3.0
    <circle class="own" cx={82.0 + 17.0 * angle.sin()} cy={12.0 + 38.0 * angle.cos()} r="9"/>
  }
}

view Seer(effort: F64) {
  <path class="own" d="M-16 18q-40 8-46 50l-8 170h140l-8-170q-6-42-46-50q-16 18-32 0z"/>
  <path
    class="cream"
    d="M-16 18q-34 6-44 38q34 6 60 26q26-20 60-26q-10-32-44-38q-4 26-16 40q-12-14-16-40z"
  />
  <path class="line dotted" d="M-50 48q28 6 50 23q22-17 50-23"/>
  <circle class="glow" cy="100" r={26.0 + 20.0 * effort}/>
  <circle class="glass" cy="100" r="25"/>
  <path class="gleam" d="M-15 96q2-11 13-13"/>
  for side in [-1, 1] {
    <g transform="scale({side} 1) rotate({-16.0 * effort} 56 64)">
      <Arm guest={:seer} path="M57 66l15 38l-30 6"/>
      <path class="skin seer" d="M42 102l-12-16q-6-2-5 5l1 20q8 10 17 5z"/>
    </g>
  }
}

view Clown(effort: F64) {
  live reach = 26.0 + 20.0 * effort

  <path class="own" d="M-38 26q38-12 76 0q26 80 10 146h-96q-16-66 10-146z"/>
  <g transform="translate(0 92) scale({@reach / 30.0} 1)">
    <path
      class="cream"
      d="M-30-18l10-6 10 6 10-6 10 6 10-6 10 6v36l-10 6-10-6-10 6-10-6-10 6-10-6z"
    />
    <path class="line fine" d="M-20-24v48M0-24v48M20-24v48"/>
  </g>
  for side in [-1, 1] {
    <g transform="scale({side} 1)">
      <Arm guest={:clown} path="M40 38L{@reach + 44.0} 76L{@reach + 18.0} 92"/>
      <rect class="wood" x={@reach} y="68" width="10" height="48" rx="3"/>
      <circle class="cream" cx={@reach + 16.0} cy="92" r="9"/>
    </g>
  }
  <path
    class="cream"
    d="M-14 12q-30-4-40 10q-2 14 14 12q0 16 17 10q8 14 23 3q15 11 23-3q17 6 17-10q16 2 14-12q-10-14-40-10q-14 8-28 0z"
  />
  <path class="line fine" d="M-40 34l20-14M-23 44l13-20M0 47v-21M23 44l-13-20M40 34l-20-14"/>
}

view WireWalker(effort: F64) {
  <g transform="rotate({24.0 * effort} -24 34)">
    <Arm guest={:wire_walker} path="M-24 34l-30 30l-32 2"/>
  </g>
  <g transform="rotate({14.0 - 12.0 * effort} 68 62)">
    <path class="line" d="M68 76V-72"/>
    <path class="own" d="M22-32q46-60 92 0q-12-8-23 0q-12-8-23 0q-12-8-23 0q-12-8-23 0z"/>
    <path class="cream fine" d="M68-62q-18 10-23 30q12-8 23 0q12-8 23 0q-5-20-23-30z"/>
  </g>
  <Arm guest={:wire_walker} path="M24 34l20 42l24-14"/>
  <path class="skin wire_walker" d="M-12 18q-4 8-17 11l3 36h52l3-36q-13-3-17-11"/>
  <path class="own" d="M-28 50q14-12 28 3q14-15 28-3l-9 52l20 54h-78l20-54z"/>
  <path class="gleam" d="M-6 66l12 9-12 9 12 9"/>
  <path
    class="cream"
    d="M-19 102q-36 2-58 20q6 12 20 8q6 14 22 6q16 12 35 2q19 10 35-2q16 8 22-6q14 4 20-8q-22-18-58-20z"
  />
  <path class="line fine" d="M-57 130l30-20M-35 136l20-24M57 130l-30-20M35 136l-20-24"/>
}
