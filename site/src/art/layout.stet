// Where things stand in the court, in the picture's own units.

pub const seat_width = 200.0
pub const tier_height = 222.0
pub const frieze_height = 22.0

// A wide court has the clock beside two tiers of jurors. A narrow one has three tiers, and the
// clock takes the first place on the lowest.
pub table Layout | width: F64 | tiers: Int | seats_across: Int {
  wide           | 1080.0     | 2          | 4
  narrow         | 600.0      | 3          | 3
}

pub fn Layout.for_screen(pixels: F64) -> Layout {
  if pixels < 560.0 { :narrow } else { :wide }
}

pub fn Layout.floor(self) -> F64 { frieze_height + tier_height * F64(@tiers) }
pub fn Layout.height(self) -> F64 { @floor() + 12.0 }

// Where the jury's benches begin.
pub fn Layout.bench_left(self) -> F64 { @width - seat_width * F64(@seats_across) }

// The top left corner of a juror's place.
pub fn Layout.seat(self, juror: Int) -> (F64, F64) {
  place = if self == :narrow and juror >= 6 { juror + 1 } else { juror }
  x = @bench_left() + seat_width * F64(place % @seats_across)
  (x, frieze_height + tier_height * F64(place / @seats_across))
}
