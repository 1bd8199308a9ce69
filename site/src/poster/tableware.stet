// The table, and what's on the plates.
import ./layout
import ../rules/cast { Guest }
import ../rules/courses { Course }

pub view Table(course: Course) {
  <path class="cream" d="M46 470H1154L1204 524H-4z"/>
  for guest in Guest.all {
    <g transform="translate({layout.neck(guest).x} 498)">
      <ellipse class="china" rx="58" ry="14"/>
      <ellipse class="fine" rx="46" ry="9" fill="none" stroke={guest.color}/>
      <g class="dish {course.name}" key={course}><Dish course={course}/></g>
    </g>
  }
  for x in [270, 930] {
    <g transform="translate({x} 496)"><Candle/></g>
  }
  for x in [490, 710] {
    <g transform="translate({x} 496)"><WineGlass/></g>
  }
}

view Dish(course: Course) {
  match course {
    :soup => {
      <path class="china" d="M-32-18q4 22 32 22t32-22z"/>
      <ellipse class="lips" cy="-18" rx="32" ry="6"/>
      <path class="line" d="M14-18l26-14"/>
    }
    :fish => {
      <path class="glass" d="M-40-6q28-26 62-3l18-11-4 14 4 11-18-7q-34 16-62-4z"/>
      <path class="line fine" d="M-29-9l4 4m0-4l-4 4M-17-15q5 8 0 17M-4-11q4 5 0 10M6-10q4 4 0 8"/>
    }
    :roast => {
      <path class="china" d="M12-12l18-8q0-10 8-6q10 4 2 11q-4 3-7 1l-18 9z"/>
      <path class="wood" d="M18-14c-20-22-56-14-54 6c2 18 40 12 56 2z"/>
      <path class="gleam" d="M-25-12q6-7 16-6"/>
    }
    :cheese => {
      <path class="gold" d="M-32 2v-16l44-16 20 16v18zM-32-14h64"/>
      <path class="line bold" d="M-18-6h1M2-3h1M18-7h1M8-21h1"/>
    }
    :dessert => {
      <path class="gold" d="M-28 1l8-26h40l8 26q-28 8-56 0z"/>
      <path class="wood" d="M-22-18l3-9q19-6 38 0l3 9q-6 6-11 0q-6 10-12 0q-10 8-21 0z"/>
      <circle class="lips" cy="-34" r="5"/>
    }
    :farewell => <path class="line" d="M-20 3l44-11M-12 6l42-10M-28-3h0M-16-5h0"/>
  }
}

view Candle() {
  <circle class="glow" cy="-68" r="17"/>
  <path class="gold fine" d="M0-80q-11 20 0 20t0-20z"/>
  <path class="china" d="M-5-57h10v36h-10z"/>
  <path class="gold" d="M-10-22h20l-7 8v8l13 6h-32l13-6v-8z"/>
}

pub view WineGlass() {
  <path class="china fine" d="M-13-50q-4 28 13 30q17-2 13-30z"/>
  <path class="lips flat" d="M-12-37q1 14 12 15q11-1 12-15z"/>
  <path class="line" d="M0-20V0M-11 1h22"/>
}

// It's folded to a point, and hangs from the middle of its top edge.
pub view Napkin() {
  <path class="china" d="M-44-10q44 12 88 0q-8 38-44 66q-36-28-44-66z"/>
  <path class="hem" d="M-34 1q34 8 68 0q-9 25-34 45q-25-20-34-45z"/>
}

pub view Accordion() {
  <path class="china" d="M-30 2l10-8 10 8 10-8 10 8 10-8 10 8v42l-10 8-10-8-10 8-10-8-10 8-10-8z"/>
  <path class="line" d="M-20-6v58M0-6v58M20-6v58"/>
  <path class="lips" d="M-45-6h15v58h-15zM30-6h15v58H30z"/>
}
