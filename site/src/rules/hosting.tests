// Helpers for tests that play at a Dinner.
import ./cast { Guest }
import ./dinner { Dinner }
import ./notes { Key }

// The steps between two generated moves.
pub type ShortWait = Int where 0 <= it <= 24

pub fn pass(edit dinner: Dinner, steps: Int) {
  for _ in 0..steps { dinner.advance() }
}

// Holds each key for `gap` steps, and returns on the step where the guest comes in.
pub fn teach(edit dinner: Dinner, body: Guest, keys: [Key], gap: Int = 4) {
  dinner.apply(:pick(body), 0)
  for key in keys {
    dinner.apply(:press(key), 0)
    pass(edit dinner, gap)
    dinner.apply(:release(key), 0)
  }

  while dinner.lesson is not none { dinner.advance() }
}

pub fn wait_for_landing(edit dinner: Dinner) {
  while dinner.flight is not none { dinner.advance() }
}

pub fn serve(edit dinner: Dinner, courses: Int = 1) {
  for _ in 0..courses {
    dinner.apply(:ring, 0)
    wait_for_landing(edit dinner)
  }
}
