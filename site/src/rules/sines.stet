// The sines of whole degrees, as whole numbers. Sums of these are exact, so claims about where the
// servos put the foot can be proved, and hold in every browser.

// A sine of 1. Nine places put the foot of the longest leg within 3 nanometers of its true place.
pub const one = 1_000_000_000

pub type Sine = Int where -one <= it <= one

const sines: List<Sine> = List.filled_by(360, rounded_sine)

fn rounded_sine(degrees: Int) -> Sine {
  (F64(degrees).to_radians().sin() * F64(one)).round().to_int_clamped(-one, one)
}

pub fn sine(degrees: Int) -> Sine { sines[degrees.floor_mod(360)] }

expect [0, 30, 45, 90, 180, -90, 750].map(degrees => Int(sine(degrees)))
  == [0, one / 2, 707_106_781, one, 0, -one, one / 2]
