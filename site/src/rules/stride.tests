import ./examples { Example }
import ./samples { random_stride }

const a_stride = Example.stride.setup()

fn rows(stride: Stride) -> List<List<Int>> {
  List.filled_by(stride.attempts.size, foothold => stride.row(foothold))
}

fn turns(stride: Stride) -> List<(Int, Int)> {
  List
    .filled_by(stride.attempts.size, foothold => stride.turn_to(foothold))
    .map(turn => (Int(turn.joint), turn.degrees))
}

fn steps(stride: Stride) -> List<Int> { stride.attempts.map(run => Int(run.step_count())) }

test "each method follows on from its own row, and lands the example's stride" {
  ccd = Stride(a_stride, :ccd)
  expect rows(ccd) == [[5, 0, 72], [33, -41, -45], [17, -62, 17], [41, -96, 75]]
  expect steps(ccd) == [4, 84, 50, 36] and ccd.misses().is_empty()
  expect turns(ccd) == [(1, 96), (2, 117), (2, 62), (2, 58)] and ccd.largest_turn() == 117

  dls = Stride(a_stride, :dls)
  expect rows(dls) == [[46, -63, 45], [35, -73, 44], [13, -64, 38], [50, -100, 50]]
  expect steps(dls) == [5, 3, 3, 3] and dls.misses().is_empty()
  expect turns(dls) == [(1, 37), (0, 11), (0, 22), (0, 37)] and dls.largest_turn() == 37
}

test "a method follows on from a row that misses" {
  given = a_stride.with_place(2, -60.0, 300.0)
  expect rows(Stride(given, :ccd))[2..] == [[-11, 0, 0], [-13, 0, 75]]
  expect rows(Stride(given, :dls))[2..] == [[-18, 0, 9], [-29, 0, 75]]
  for stride in for_each_method(given) { expect stride.misses() == [2, 3] }
}

test "a turn doesn't go round the back, and a tie goes to the joint nearest the hip" {
  expect turn_between([170, 0], [-170, 0]) == Turn { joint: 0, degrees: 340 }
  expect turn_between([0, 5, -5, 0], [4, 0, 0, 5]) == Turn { joint: 1, degrees: 5 }
  expect turn_between([7, 7], [7, 7]) == Turn { joint: 0, degrees: 0 }
}

test "a stride is what solving its footholds singly gives, with each row pasted into the next" {
  (given, method) = (random_stride(each(0..24)), each(Method.all))
  var pasted = List<List<Int>>()
  for foothold, aim in given.targets() {
    start = given.own_start(foothold) else Leg.from_degrees(given.segments, pasted[foothold - 1])
    single = Stride(Setup(start, aim, given.damping), method)
    pasted.push(single.row(0))
  }

  expect rows(Stride(given, method)) == pasted
}

// Every pose of every attempt, and how each ends.
fn history(stride: Stride) -> List<(List<List<Int>>, attempt.Outcome)> {
  stride.attempts.map(
    run => (run.moves.map(move => move.from.ticks) + [run.end.ticks], run.outcome)
  )
}

test "every attempt is as if the servos' ranges had been typed as the limits" {
  (seed, method) = (each(0..24), each(Method.all))
  given = random_stride(seed)
  mounted = samples.with_random_servos(given, seed)
  typed = samples.with_ranges_typed(given, mounted)
  expect history(Stride(mounted, method)) == history(Stride(typed, method))
}

test "servos that narrow no range change no attempt" (method: Method) {
  mounted = a_stride
    .with_entry(0, :servo_zero(90))
    .with_entry(0, :reversed(true))
    .with_entry(1, :servo_zero(140))
  expect history(Stride(mounted, method)) == history(Stride(a_stride, method))
}
