// The line above the keys, which says what's happening and what to try next.
import ../rules/cast { Guest }
import ../rules/dinner { Dinner }
import ../rules/replay { Replay }
import ../session

pub view Prompt() {
  <p class="prompt" role="status">
    if session.can_resume and not session.is_running {
      "The table is paused."
    } else if session.replay is some(replay) {
      {for_replay(replay)}
    } else {
      {for_dinner(session.dinner)}
    }
  </p>
}

fn for_replay(replay: Replay) -> Text {
  dinner = replay.so_far.dinner
  if replay.is_finished() { return "That’s the end of the replay." }
  if dinner.is_closing() or dinner.is_serving() { return "Replay: {for_dinner(dinner)}" }
  if dinner.lesson is some(lesson) { return "Replay: {lesson.head.title} is learning a phrase." }
  "Replay: you can play along on the glasses."
}

fn for_dinner(dinner: Dinner) -> Text {
  if dinner.course == :farewell { return for_farewell(dinner) }
  if dinner.is_closing() { return "The heads are going home." }
  if dinner.lesson is some(lesson) {
    state = if lesson.has_overflowed { "can’t hold any more" } else { "is listening" }
    return "{lesson.head.title} {state}. Stop for a moment to hear it back."
  }

  if dinner.is_serving() and dinner.course.next() is some(next) {
    return "Heads up! Here comes the {next.name}."
  }

  if dinner.picked is some(body) { return for_pupil(dinner, body) }
  "Drag a head to another neck, ring the bell, or pick a guest to teach."
}

fn for_pupil(dinner: Dinner, body: Guest) -> Text {
  head = dinner.seating.head_on(body)
  if head != body {
    return "Play a phrase. {head.title} will learn its notes, and {body.title} its rhythm."
  }

  if not dinner.memory.tune(head).is_empty() {
    return "Play {head.title} a new phrase, in place of the old one."
  }

  if dinner.memory.played.is_empty() {
    return "Play {head.title} a short phrase on the keys, from A to L."
  }

  "Now play {head.title} a phrase, or drag a head to another neck."
}

fn for_farewell(dinner: Dinner) -> Text {
  if dinner.is_over() {
    return "Good night! Save this evening if you’d like to hear it again."
  }

  walker = Guest.all.first_where(guest => dinner.whereabouts(guest) is :walking(_))
    else return "Every head is home. Listen for the notes that they’ve kept."

  "{walker.title} sets off down the road."
}
