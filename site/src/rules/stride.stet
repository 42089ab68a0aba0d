// A method's attempts at all the footholds, in order. Each ends in a row, which is its last
// whole-degree angles, whether or not they land.
import ./attempt { Attempt }
import ./landing
import ./leg { Leg }
import ./methods { Method }
import ./point { Point }
import ./servos
import ./setup { Setup }

pub type Stride { pub readonly method: Method, pub readonly attempts: List<Attempt> }
  claim @attempts.size >= 1
  claim every run in @attempts { run.start.segments == @attempts[0].start.segments }

// The turn of one joint between two rows.
pub data Turn { joint: Size, degrees: Int }

pub fn Stride.new(given: Setup, method: Method) -> Stride {
  claim result.method == method and result.attempts.size == given.foothold_count()
  claim every foothold, run in result.attempts {
    run.method == method
      and run.target == given.target_at(foothold)
      and run.damping == given.damping
      and run.start.segments == given.segments
  }

  claim every run in result.attempts { run == Attempt(method, run.start, run.target, run.damping) }

  // An attempt that follows on starts at exactly the row before.
  claim every foothold, run in result.attempts {
    match given.own_start(foothold) {
      some(own) => run.start == own
      none => is_exactly(run.start, result.row(foothold - 1))
    }
  }

  var attempts = List<Attempt>()
  for foothold in 0..given.foothold_count() {
    invariant every run in attempts { run.start.segments == given.segments }

    start = given.own_start(foothold) else landing.rounded(attempts[foothold - 1].end)
    attempts.push(Attempt(method, start, given.target_at(foothold), given.damping))
  }

  Stride { method, attempts }
}

// Each edit of a foothold's place or starting pose claims to be such a change.
pub proof fn earlier_rows_are_unchanged(
  before: Setup,
  after: Setup,
  changed: Size,
  earlier: Size,
  method: Method,
) {
  require setup.differ_only_at_foothold(changed, before, after)
  require earlier < changed < before.foothold_count()

  claim if Stride(before, method) returns was and Stride(after, method) returns now {
    was.attempts[earlier].end == now.attempts[earlier].end and was.row(earlier) == now.row(earlier)
  }

  if earlier > 0 {
    earlier_rows_are_unchanged(before, after, changed, earlier - 1, method)
  }
}

pub spec fn is_exactly(pose: Leg, angles: [Int]) -> Bool {
  pose.ticks.size == angles.size
    and every joint, angle in angles { pose.ticks[joint] == angle * 1000 }
}

pub fn for_each_method(given: Setup) -> List<Stride> {
  claim result.size == 2 and result[0] == Stride(given, :ccd) and result[1] == Stride(given, :dls)

  Method.all.map(method => Stride(given, method))
}

// It's borrowed, since a stride has every move of every attempt, and a drag asks at each frame.
pub fn of_method(strides: [Stride], method: Method) -> read Stride {
  strides.first_where(plan => plan.method == method) else panic("each method has a stride")
}

pub fn Stride.row(self, foothold: Size) -> List<Int> { landing.angles_for(@attempts[foothold].end) }

pub fn Stride.servo_row(self, foothold: Size) -> List<Int> {
  claim servos.turns_joints_to(@attempts[0].start.segments, result, @row(foothold))

  servos.numbers_for(@attempts[foothold].end)
}

// Whether a row puts the foot on its own foothold.
pub spec fn row_lands(stride: Stride, foothold: Size) -> Bool {
  run = stride.attempts[foothold]
  landing.is_within_tolerance(run.start.segments, stride.row(foothold), run.target)
}

// The footholds that it misses, in order.
pub fn Stride.misses(self) -> List<Int> {
  claim result == range_list(0, @attempts.size).filter(foothold => not row_lands(self, foothold))

  var missed = List<Int>()
  for foothold, run in @attempts {
    if run.outcome != :landed { missed.push(foothold) }
  }

  missed
}

pub spec fn servos_can_take_row(stride: Stride, foothold: Size) -> Bool {
  servos.can_take_all(stride.attempts[foothold].start.segments, stride.servo_row(foothold))
}

// Whether someone who reads a text a line at a time gets just each row's servo numbers, in order.
pub spec fn reads_as_rows(text: [u8], stride: Stride) -> Bool {
  lines = text.parts('\n')
  lines.size == stride.attempts.size
    and every foothold, line in lines { servos.reads_as(line, stride.servo_row(foothold)) }
}

pub fn Stride.export_text(self) -> Text {
  claim reads_as_rows(result, self)

  List.filled_by(@attempts.size, foothold => servos.export_text(@servo_row(foothold))).join("\n")
}

// The first row's turn is from the last, since a stride repeats.
pub fn Stride.turn_to(self, foothold: Size) -> Turn {
  spec before = @row(if foothold == 0 { @attempts.size - 1 } else { foothold - 1 })
  claim is_largest_turn(result, before, @row(foothold))

  turn_between(@row((foothold - 1).floor_mod(@attempts.size)), @row(foothold))
}

// A servo can't go round the back, so a turn is a plain difference. A tie goes to the joint that's
// nearest the hip.
spec fn is_largest_turn(turn: Turn, from: [Int], to: [Int]) -> Bool {
  turn.joint < to.size
    and turn.degrees == (to[turn.joint] - from[turn.joint]).abs()
    and every joint in 0..to.size {
      degrees = (to[joint] - from[joint]).abs()
      if joint < turn.joint { degrees < turn.degrees } else { degrees <= turn.degrees }
    }
}

fn turn_between(from: [Int], to: [Int]) -> Turn {
  require from.size == to.size, not to.is_empty()
  claim is_largest_turn(result, from, to)

  var largest = Turn { joint: 0, degrees: (to[0] - from[0]).abs() }
  for joint in 1..to.size {
    degrees = (to[joint] - from[joint]).abs()
    if degrees > largest.degrees { largest = Turn { joint, degrees } }
  }

  largest
}

pub fn Stride.largest_turn(self) -> Int {
  claim every foothold in 0..@attempts.size { @turn_to(foothold).degrees <= result }
  claim any foothold in 0..@attempts.size { @turn_to(foothold).degrees == result }

  var largest = @turn_to(0).degrees
  for foothold in 1..@attempts.size { largest = max(largest, @turn_to(foothold).degrees) }

  largest
}

// Every foothold, and everywhere that a joint or the foot stops.
pub fn Stride.places(self) -> List<Point> { @attempts.flat_map(run => run.places()) }
