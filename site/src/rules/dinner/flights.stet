// Trading heads and ringing for a course, from the taking off to the landing. The code comes first,
// and then the rules that Dinner.apply claims of it.
part of dinner

// The fewest steps that heads spend in the air.
const shortest_trade = 3
const shortest_sail = 10

// Heads in the air, with the seating and the course that begin when they land.
pub data Flight { seating: Seating, course: Course, took_off: Int, lands: Int }

pub fn Dinner.is_serving(self) -> Bool { @flight is some(flight) and flight.course != @course }

pub fn Dinner.can_move_heads(self) -> Bool {
  claim result or @course == :farewell or @flight is not none

  @course != :farewell and @flight is none
}

fn Dinner.trade(edit self, a: Guest, b: Guest) {
  if a == b or not @can_move_heads() { return }

  lands = pulse.round_up_to_beat(@step + shortest_trade)
  @flight = Flight { seating: @seating.traded(a, b), course: @course, took_off: @step, lands }
}

fn Dinner.ring(edit self, now: Int) {
  if not @can_move_heads() { return }

  course = @course.next() else return
  if course == :farewell { @pick(none, now) }
  @flight = Flight {
    seating: if course == :farewell { Seating.home() } else { @seating.passed_along() },
    course,
    took_off: @step,
    lands: pulse.round_up_to_bar(@step + shortest_sail),
  }
}

fn Dinner.land(edit self, flight: Flight) {
  proved require @flight is none and (flight.course != :farewell or flight.seating.is_home())
  proved require @course != :farewell and (flight.course != :farewell or @picked is none)

  // The keepsakes depend on nothing but the seating, so no hush or pace can change them.
  claim identical(@memory, with_necks_borrowed(old @memory, flight.seating))

  @memory = with_necks_borrowed(@memory, flight.seating)
  is_new_course = flight.course != @course
  for body in Guest.all {
    head = flight.seating.head_on(body)
    if head == @seating.head_on(body) and not is_new_course { continue }

    // A trade starts from the top, so that it's heard on the very beat where it lands. In a new
    // course each body keeps its place in the bar, or they would all come in at once.
    delay = if is_new_course { (@body(body).since - @step).floor_mod(steps_per_bar) } else { 0 }
    @bodies[Int(body)].since = @step + delay

    // The player didn't pick this head, so a stray key mustn't wipe out its tune.
    if @picked == body and @lesson is none and not @memory.tune(head).is_empty() { @picked = none }
  }

  if flight.course == :farewell and @follows(:verses_finish_at_home) {
    @homecoming = homecoming_steps(@memory, @bodies, @step)
  }

  if flight.course == :farewell { @hushing = Hushing() }
  if is_new_course { @served_at = @step }
  @seating = flight.seating
  @course = flight.course
}

fn with_necks_borrowed(take memory: Memory, seating: Seating) -> Memory {
  for body in Guest.all {
    memory.borrow(Loan { head: seating.head_on(body), lender: body })
  }

  memory
}

// A trade is taken up whenever heads can move, and lands within a beat and a half.
spec fn sends_two_heads(before: Dinner, after: Dinner, a: Guest, b: Guest) -> Bool {
  if a == b or not before.can_move_heads() { return true }

  after.flight is some(flight)
    and flight.seating == before.seating.traded(a, b)
    and flight.course == before.course
    and flight.lands <= before.step + 6
}

// The bell is answered whenever heads can move, and brings the next course. It sends every head one
// place along, or home after dessert, to land on one of the next two bar lines.
spec fn serves_the_next_course(before: Dinner, after: Dinner) -> Bool {
  if not before.can_move_heads() { return true }

  after.is_serving()
    and after.flight is some(flight)
    and flight.course == before.course.next()
    and pulse.is_bar_line(flight.lands)
    and flight.lands < before.step + 2 * steps_per_bar
    and if before.course == :dessert {
      flight.seating.is_home()
    } else {
      flight.seating == before.seating.passed_along()
        and every body: Guest { flight.seating.head_on(body) != before.seating.head_on(body) }
    }
}

// Only the passing of a step changes the seating, the course or the time.
spec fn moves_no_head_at_once(before: Dinner, after: Dinner) -> Bool {
  identical(after.seating, before.seating)
    and after.course == before.course
    and after.step == before.step
    and after.served_at == before.served_at
    and after.homecoming == before.homecoming
}

// Nothing else sends heads up, and nothing diverts or delays those that are in the air.
spec fn spares_other_flights(before: Dinner, after: Dinner, act: Act) -> Bool {
  is_a_send = act == :ring or (act is :trade(a, b) and a != b)
  (is_a_send and before.flight is none) or identical(after.flight, before.flight)
}
