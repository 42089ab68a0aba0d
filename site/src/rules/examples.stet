// Setups that each show one thing that can happen to a leg.
import ./leg { Leg, Segment }
import ./methods { Damping }
import ./setup { Foothold, Setup }
import ./target { Offset, Target, Tolerance }

pub table Example  | title: Str {
  easy_step        | "An easy step"
  straight_knee    | "Straight knee"
  against_limits   | "Against the limits"
  lost_in_rounding | "Lost in rounding"
  twitching        | "Twitching"
  stride           | "A stride"
}

const walker: List<Segment> = [
  Segment { length: 90.0, low: -60, high: 90 },
  Segment { length: 90.0, low: -140, high: 0 },
  Segment { length: 45.0, low: -45, high: 75 },
]

// Its knee can bend a little the wrong way, which lets a method overshoot or take a dead end.
const loose_kneed: List<Segment> = [
  Segment { length: 90.0, low: -30, high: 90 },
  Segment { length: 90.0, low: -140, high: 40 },
  Segment { length: 45.0, low: -45, high: 45 },
]

pub fn Example.setup(self) -> Setup {
  match self {
    :easy_step => reaching(walker, [-10, -50, 30], 130.0, 170.0)
    :straight_knee => reaching(walker, [0, 0, 0], 0.0, 200.0)
    :against_limits => reaching(loose_kneed, [10, 25, 15], 30.0, 160.0)
    :lost_in_rounding => reaching(walker, [-10, -50, 30], 120.0, 160.0, tolerance: 0.3)
    :twitching => reaching(loose_kneed, [30, -60, 20], 170.0, 190.0, damping: 5)
    :stride => Setup {
      segments: walker,
      footholds: [
        Foothold {
          forward: 60.0,
          down: 190.0,
          own_start: Leg.from_degrees(walker, [-10, -50, 30]),
        },
        Foothold { forward: 0.0, down: 190.0 },
        Foothold { forward: -60.0, down: 190.0 },
        Foothold { forward: 0.0, down: 160.0 },
      ],
      tolerance: 2.0,
      damping: 30,
    }
  }
}

pub fn has_example_leg(given: Setup) -> Bool {
  Example.all.any(example => example.setup().segments == given.segments)
}

fn reaching(
  segments: [Segment],
  angles: [Int],
  forward: Offset,
  down: Offset,
  tolerance: Tolerance = 2.0,
  damping: Damping = 30,
) -> Setup {
  Setup(Leg.from_degrees(segments, angles), Target { forward, down, tolerance }, damping)
}
