// Rules that hold over a stretch of the evening, whatever the player does meanwhile. The page never
// calls these functions, which are here for their claims.
import ./cast { Guest }
import ./dinner { Act, Dinner, Offset, are_alike, are_paced_alike }
import ./notes { Key }
import ./rhythm { Rhythm }
import ./score
import ./singing

pub type Event = step | act(Act, Offset)

// The table once its heads have landed, or at the end of the events if that comes first.
pub fn until_landing(start: Dinner, events: [Event]) -> Dinner {
  // Heads in the air land where and when they were sent, as soon as enough steps have passed.
  claim if start.flight is some(sent)
      and start.step + events.count(event => event == :step) >= sent.lands {
    result.step == sent.lands
      and identical(result.seating, sent.seating)
      and result.course == sent.course
  }

  var dinner = start
  for at, event in events {
    invariant identical(dinner.flight, start.flight) or start.flight is none
    invariant dinner.step == start.step + events[..at].count(other => other == :step)

    happen(edit dinner, event)
    if dinner.flight is none { return dinner }
  }

  dinner
}

// The table after the events, leaving out any keys that are played to this head or this body, and
// the taking back of a lesson that was.
pub fn without_teaching(start: Dinner, events: [Event], head: Guest, body: Guest) -> Dinner {
  // A tune and a rhythm survive any number of trades, courses and other guests' lessons.
  claim result.memory.tune(head) == start.memory.tune(head)
  claim result.rhythm_so_far(body) == start.rhythm_so_far(body) or start.is_note_open(body)

  // A note that was still down may have been given its length since, but that's all.
  claim differs_only_at_end(result.rhythm_so_far(body), start.rhythm_so_far(body))

  var dinner = start
  for event in events {
    // Each event leaves both as they were.
    invariant dinner.memory.tune(head) == start.memory.tune(head)
    invariant differs_only_at_end(dinner.rhythm_so_far(body), start.rhythm_so_far(body))
    invariant start.is_note_open(body)
      or (dinner.rhythm_so_far(body) == start.rhythm_so_far(body) and not dinner.is_note_open(body))

    is_listening = dinner.listener() == head or dinner.picked == body
    if is_listening and event is :act(:press(_) | :release(_), _) { continue }

    was_listening = dinner.replaced?.head == head or dinner.replaced?.body == body
    if was_listening and event is :act(:take_back, _) { continue }

    happen(edit dinner, event)
  }

  dinner
}

// Whether two rhythms are the same, but perhaps for how long the last note is held.
spec fn differs_only_at_end(a: Rhythm, b: Rhythm) -> Bool {
  a.hits.size == b.hits.size and every i, hit in a.hits {
    hit.onset == b.hits[i].onset and (hit.length == b.hits[i].length or i == a.hits.size - 1)
  }
}

// The table after a lesson that begins with this key has been taken back. In between come the
// events, up to any that would use up the chance.
pub fn slip_taken_back(start: Dinner, key: Key, offset: Offset, events: [Event]) -> Dinner {
  require would_replace(start)

  // The head has its tune again, and the body its rhythm, from the same point in the coming bar.
  claim if start.listener() is some(head) and not start.memory.tune(head).is_empty() {
    result.memory.tune(head) == start.memory.tune(head)
  }

  claim if start.picked is some(body) and not start.body(body).rhythm.hits.is_empty() {
    result.body(body).rhythm == start.body(body).rhythm
      and (result.body(body).since - start.body(body).since) % 16 == 0
      and result.step < result.body(body).since <= result.step + 16
  }

  var dinner = start
  dinner.apply(:press(key), offset)
  spec set_aside = dinner.replaced
  for event in events {
    // What the key replaced stays set aside.
    invariant identical(dinner.replaced, set_aside) and not dinner.is_closing()

    if uses_up_the_chance(dinner, event) { break }

    happen(edit dinner, event)
  }

  dinner.apply(:take_back, 0)
  dinner
}

// Whether the next key would begin a lesson that replaces a tune or a rhythm.
fn would_replace(dinner: Dinner) -> Bool {
  (some(head), some(body), none) =
    (dinner.listener(), dinner.picked, dinner.lesson) else return false
  not dinner.memory.tune(head).is_empty() or not dinner.body(body).rhythm.hits.is_empty()
}

fn uses_up_the_chance(dinner: Dinner, event: Event) -> Bool {
  event is :act(:take_back, _)
    or (event is :act(:press(_), _) and would_replace(dinner))
    or (event is :act(:ring, _) and dinner.course == :dessert and dinner.flight is none)
}

// The table after the events, once the heads have come home.
pub fn down_the_road(start: Dinner, events: [Event]) -> Dinner {
  require start.course == :farewell and start.follows(:held_notes_fade)

  // A note that's still held is as loud as one that its guest would begin now, and so is silent
  // once they've gone.
  spec elapsed = result.step - start.step
  claim every sound in score.at_step(start) {
    if sound.instrument is :voice(_, body) and elapsed < sound.steps {
      sound.loudness_after(elapsed) == result.whereabouts(body).loudness()
    }
  }

  var dinner = start
  for event in events {
    // Nothing hurries or delays anyone.
    invariant dinner.course == :farewell and dinner.step >= start.step
    invariant dinner.served_at == start.served_at and dinner.homecoming == start.homecoming

    happen(edit dinner, event)
  }

  dinner
}

// Two tables that start alike. One has all the events, and the other all but the hushes and toasts.
pub fn with_and_without_hushing(start: Dinner, events: [Event]) -> (Dinner, Dinner) {
  // Every tune, rhythm, keepsake and landing is the same at both, and so is every note that's
  // sung, aloud or not.
  claim are_alike(result.0, result.1) and are_paced_alike(result.0, result.1)
  claim every body: Guest {
    singing.sung_by(result.0, body) == singing.sung_by(result.1, body)
  }

  var hushed = start, plain = start
  for event in events {
    invariant are_alike(hushed, plain) and are_paced_alike(hushed, plain)

    match event {
      :step => advance_both(edit hushed, edit plain)
      :act(act, offset) if act.is_hushing() => hushed.apply(act, offset)
      :act(act, offset) => apply_to_both(edit hushed, edit plain, act, offset)
    }
  }

  (hushed, plain)
}

// Two tables that start alike. One has all the events, and the other all but the choices of pace.
pub fn with_and_without_pacing(start: Dinner, events: [Event]) -> (Dinner, Dinner) {
  // Every tune, rhythm, keepsake, landing and hush is the same at both. So is all that's heard on
  // each step, from the guests, the band and the keys, so no note is dropped, doubled or moved.
  claim are_alike(result.0, result.1) and identical(result.0.hushing, result.1.hushing)
  claim if score.at_step(result.0) returns _ and score.at_step(result.1) returns _ {
    score.at_step(result.0) == score.at_step(result.1)
  }

  claim every key: Key { score.for_key(result.0, key) == score.for_key(result.1, key) }

  var paced = start, plain = start
  for event in events {
    // Each event leaves them different in nothing but their pace.
    invariant are_alike(paced, plain) and identical(paced.hushing, plain.hushing)

    match event {
      :step => advance_both(edit paced, edit plain)
      :act(act, offset) if act.is_pacing() => paced.apply(act, offset)
      :act(act, offset) => apply_to_both(edit paced, edit plain, act, offset)
    }
  }

  proof if score.at_step(paced) returns _ and score.at_step(plain) returns _ {
    score.ignores_pace(paced, plain)
  }

  (paced, plain)
}

fn advance_both(edit a: Dinner, edit b: Dinner) {
  proved require are_alike(a, b)
  claim are_alike(a, b)
  claim if identical(old a.hushing, old b.hushing) { identical(a.hushing, b.hushing) }
  claim if are_paced_alike(old a, old b) { are_paced_alike(a, b) }

  a.advance()
  b.advance()

  // These steps compare the tables a part at a time, which keeps the proof short.
  prove identical(a.flight, b.flight) and identical(a.seating, b.seating)
  prove identical(a.lesson, b.lesson)
  prove identical(a.memory, b.memory)
  prove every guest: Guest { identical(a.body(guest), b.body(guest)) }
  prove identical(a.picked, b.picked)
}

fn apply_to_both(edit a: Dinner, edit b: Dinner, act: Act, offset: Offset) {
  proved require are_alike(a, b)
  claim are_alike(a, b)
  claim if identical(old a.hushing, old b.hushing) { identical(a.hushing, b.hushing) }
  claim if are_paced_alike(old a, old b) { are_paced_alike(a, b) }

  a.apply(act, offset)
  b.apply(act, offset)
  prove are_alike(a, b) by { cases act }
}

// The table after two presses on one Hush or Toast button, with no beat between them.
pub fn pressed_twice(start: Dinner, act: Act, first: Offset, second: Offset) -> Dinner {
  require act.is_hushing()

  // They cancel out.
  claim result.hushing.asked == start.hushing.asked

  var dinner = start
  dinner.apply(act, first)
  dinner.apply(act, second)
  dinner
}

fn happen(edit dinner: Dinner, event: Event) {
  match event {
    :step => dinner.advance()
    :act(act, offset) => dinner.apply(act, offset)
  }
}
