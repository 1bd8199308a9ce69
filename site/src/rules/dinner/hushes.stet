// Who can be toasted and who's silenced, and then the rules that Dinner.apply claims of hushes and
// toasts. What each press does is in ../hushing.stet.
part of dinner

// A head that's in the air is toasted at the place that it's leaving.
pub fn Dinner.can_toast(self, place: Guest) -> Bool {
  not @is_closing() and @knows_notes(@seating.head_on(place))
}

fn Dinner.knows_notes(self, head: Guest) -> Bool {
  claim result == (@memory.tune(head).size + @memory.keepsakes(head).size > 0)

  not @memory.tune(head).is_empty() or not @memory.keepsakes(head).is_empty()
}

// Whether a note that this head began on this body is kept silent. It may be on another by now.
pub fn Dinner.silences(self, head: Guest, body: Guest) -> Bool {
  quiet = @hushing.in_force
  quiet.silences(head, body) or quiet.silences(head, @seating.body_under(head))
}

// A hush or a toast changes nothing else, and nothing that's heard until the beat.
spec fn waits_for_the_beat(before: Dinner, after: Dinner) -> Bool {
  identical(after, Dinner { ..before, hushing: after.hushing })
    and identical(after.hushing.in_force, before.hushing.in_force)
}

// Each press turns its own hush or toast on or off, until the last bell. A head that knows no
// notes can't be toasted.
spec fn toggles_its_own_button(before: Dinner, after: Dinner, act: Act) -> Bool {
  if before.is_closing() { return identical(after, before) }

  (was, asked) = (before.hushing.asked, after.hushing.asked)
  asked.is_band_hushed == (was.is_band_hushed != (act == :hush_band))
    and every place: Guest {
      asked.is_hushed(place) == (was.is_hushed(place) != (act == :hush(place)))
    }
    and if act is :toast(place) and before.knows_notes(before.seating.head_on(place)) {
      head = before.seating.head_on(place)
      asked.toasted == if was.toasted == head { before.hushing.displaced } else { head }
    } else {
      asked.toasted == was.toasted
    }
}

// No other act changes a hush or a toast, not even a taking back, unless it ends a lesson.
spec fn spares_other_hushes(before: Dinner, after: Dinner, act: Act) -> Bool {
  if ended_lesson(before, after) is some(lesson) {
    makes_way(before.hushing.asked, after.hushing.asked, lesson)
      and makes_way(before.hushing.in_force, after.hushing.in_force, lesson)
  } else {
    act.is_hushing() or identical(after.hushing, before.hushing)
  }
}

// The end of a lesson wakes its place, and ends a toast to any other head.
spec fn makes_way(before: Quiet, after: Quiet, lesson: Lesson) -> Bool {
  after.is_band_hushed == before.is_band_hushed
    and after.toasted == (if before.toasted == lesson.head { before.toasted } else { none })
    and every place: Guest {
      after.is_hushed(place) == (before.is_hushed(place) and place != lesson.body)
    }
}
