// The menu. Each course has its own tempo and harmony. The harmony moves under the tunes and never
// bends them, since a remembered note has to stay the one that was played.
import ./pace { Pace }

pub table Course | title: Str | style: Str             | tempo: Int {
  soup           | "Soup"     | "a stroll in C"        | 92
  fish           | "Fish"     | "a ripple in F"        | 104
  roast          | "Roast"    | "a tango in A minor"   | 116
  cheese         | "Cheese"   | "a galop in G minor"   | 132
  dessert        | "Dessert"  | "a lullaby in D minor" | 80
  farewell       | "Farewell" | "a hymn in C"          | 76
}

pub fn Course.next(self) -> Course? { Course.all.get(Int(self) + 1) }

// The tempo is in beats a minute, and a beat has four steps, which cancels the pace's quarters.
pub fn Course.steps_a_minute(self, pace: Pace) -> Int { @tempo * pace.quarters }

pub fn step_ms(steps_a_minute: Int) -> F64 { 60_000.0 / F64(steps_a_minute) }

pub fn Course.step_ms(self, pace: Pace) -> F64 { step_ms(@steps_a_minute(pace)) }

expect Course.dessert.next() == :farewell and Course.farewell.next() is none
expect Pace.all.map(pace => Course.dessert.step_ms(pace)) == [250.0, 187.5, 150.0]
