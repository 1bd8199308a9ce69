// Where things are on the poster, in the units of its viewBox.
import math { pi }
import ../rules/cast { Guest }

pub const width = 1200.0
pub const height = 520.0
pub const horizon = 300.0

const first_seat = 160.0
const seat_gap = 220.0

pub data Point { x: F64, y: F64 }

pub fn Point.toward(self, other: Point, share: F64) -> Point {
  Point { x: @x + (other.x - @x) * share, y: @y + (other.y - @y) * share }
}

pub fn Point.pair(self) -> Text { "{@x.to_fixed(1)} {@y.to_fixed(1)}" }

table neck_height(body: Guest) -> F64 {
  :strongman   => 332.0
  :juggler     => 362.0
  :seer        => 346.0
  :clown       => 352.0
  :wire_walker => 338.0
}

pub fn neck(body: Guest) -> Point {
  Point { x: first_seat + seat_gap * F64(Int(body)), y: neck_height(body) }
}

// How large things look at a distance along the road, which is 0 at the table and 1 at the horizon.
pub fn road_scale(distance: F64) -> F64 { 0.02 + 0.6 * (1.0 - distance) * (1.0 - distance) }

pub fn road_middle(distance: F64) -> Point {
  nearness = 1.0 - distance
  Point {
    x: width / 2.0 + 170.0 * nearness * (3.0 * pi * distance).sin(),
    y: horizon + 190.0 * nearness * (0.3 + 0.7 * nearness),
  }
}
