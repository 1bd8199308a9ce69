// Musical time. It's counted in whole numbers and never in seconds, so that it comes out the same
// on every machine and at every tempo.

// A step is a sixteenth note.
pub const steps_per_beat = 4
pub const steps_per_bar = 16

// Keys are pressed between the steps, so they're timed more finely, in ticks.
pub const ticks_per_step = 100

pub fn is_beat(step: Int) -> Bool { step % steps_per_beat == 0 }

pub fn is_bar_line(step: Int) -> Bool { step % steps_per_bar == 0 }

pub fn nearest_step(ticks: Int) -> Int { (ticks + ticks_per_step / 2).floor_div(ticks_per_step) }

pub fn round_up_to_beat(step: Int) -> Int { step.ceil_div(steps_per_beat) * steps_per_beat }

pub fn round_up_to_bar(step: Int) -> Int { step.ceil_div(steps_per_bar) * steps_per_bar }

// The first step, from `earliest` on, that's as far into its bar as this one.
pub fn same_point_in_bar(step: Int, earliest: Int) -> Int {
  earliest + (step - earliest).floor_mod(steps_per_bar)
}

expect [nearest_step(-51), nearest_step(149), nearest_step(150)] == [-1, 1, 2]
expect [round_up_to_beat(8), round_up_to_beat(9), round_up_to_bar(17)] == [8, 12, 32]
