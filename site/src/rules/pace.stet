// How fast the bars go by. This decides only how long a step lasts, and never what's played on it.
import json { Json }
import ./pulse

// `quarters` is the share of each course's own tempo.
pub table Pace | title: Str | quarters: Int {
  slow         | "Slow"     | 3
  steady       | "Steady"   | 4
  brisk        | "Brisk"    | 5
}

pub Pace is Json

pub fn Pace.slower(self) -> Pace {
  if self == :brisk { :steady } else { :slow }
}

pub fn Pace.faster(self) -> Pace {
  if self == :slow { :steady } else { :brisk }
}

// What the player has asked for comes into force on the next bar line.
pub data Pacing { asked: Pace, in_force: Pace }

pub fn Pacing.at(pace: Pace) -> Pacing { Pacing { asked: pace, in_force: pace } }

pub fn Pacing.reach(edit self, step: Int) {
  if pulse.is_bar_line(step) { @in_force = @asked }
}

expect Pace.all.map(pace => pace.slower()) == [:slow, :slow, :steady]
expect Pace.all.map(pace => pace.faster()) == [:steady, :brisk, :brisk]
