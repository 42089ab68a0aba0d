// The sines of whole degrees, as whole numbers. Sums of these are exact, so claims about where the
// servos put the foot can be proved, and hold in every browser.

// A sine of 1. Nine places put the foot of the longest leg within 3 nanometers of its true place.
pub const one = 1_000_000_000

pub type Sine = Int where -one <= it <= one

const sines: List<Sine> = List.filled_by(360, rounded_sine)

fn rounded_sine(degrees: Int) -> Sine {
  (F64(degrees).to_radians().sin() * F64(one)).round().to_int_clamped(-one, one)
}

pub fn sine(degrees: Int) -> Sine { sines[degrees.floor_mod(360)] }

// No sine is further than this from the next degree's. It's π / 180, rounded up.
pub const steepest = 17_453_293

const is_smooth: Bool = has_no_jump(sines)

fn has_no_jump(table: [Sine]) -> Bool {
  claim if result {
    every at in 0..360 { -steepest <= table[(at + 1) % 360] - table[at] <= steepest }
  }

  for at in 0..360 {
    if (table[(at + 1) % 360] - table[at]).abs() > steepest { return false }
  }

  true
}

// Turning by some degrees changes a sine by no more than that many of the steepest steps.
pub proof fn changes_slowly(from: Int, turn: Int) {
  require turn >= 0
  claim -steepest * turn
    <= sine((from + turn).floor_mod(360)) - sine(from.floor_mod(360))
    <= steepest * turn

  prove is_smooth

  if turn > 0 { changes_slowly(from, turn - 1) }
}

// Rounding can leave a sine and its cosine just outside the unit circle, but no further than this.
pub const generous_one = one + 1

const is_round: Bool = has_no_bulge(sines)

fn has_no_bulge(table: [Sine]) -> Bool {
  claim if result {
    every at in 0..360 { fits_circle(table[at], table[(at + 90) % 360]) }
  }

  for at in 0..360 {
    if not fits_circle(table[at], table[(at + 90) % 360]) { return false }
  }

  true
}

pub fn fits_circle(x: Sine, y: Sine) -> Bool { x * x + y * y <= generous_one * generous_one }

pub proof fn stays_in_circle(degrees: Int) {
  claim fits_circle(sine(degrees.floor_mod(360)), sine((degrees + 90).floor_mod(360)))

  prove is_round
}

expect [0, 30, 45, 90, 180, -90, 750].map(degrees => Int(sine(degrees)))
  == [0, one / 2, 707_106_781, one, 0, -one, one / 2]
