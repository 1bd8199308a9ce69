// Rules that hold over a stretch of the evening, whatever the player does meanwhile. The page never
// calls these functions, which are here for their claims.
import ./dinner { Act, Dinner, Offset }

pub type Event = step | act(Act, Offset)

// The table once its heads have landed, or at the end of the events if that comes first.
pub fn until_landing(start: Dinner, events: [Event]) -> Dinner {
  // Heads in the air land where and when they were sent, as soon as enough steps have passed.
  claim if start.flight is some(sent)
      and start.step + events.count(event => event == :step) >= sent.lands {
    result.step == sent.lands
      and identical(result.seating, sent.seating)
      and result.course == sent.course
  }

  var dinner = start
  for at, event in events {
    invariant identical(dinner.flight, start.flight) or start.flight is none
    invariant dinner.step == start.step + events[..at].count(other => other == :step)

    match event {
      :step => dinner.advance()
      :act(act, offset) => dinner.apply(act, offset)
    }

    if dinner.flight is none { return dinner }
  }

  dinner
}
