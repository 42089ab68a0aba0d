// The scales of the error chart. Its picture is 100 units each way, and each power of ten gets the
// same height.
import ../rules/attempt { Attempt }
import ../rules/landing
import ../rules/point { Point }

// The chart's floor is a hundredth of a millimeter, which is below any tolerance.
const lowest_power = -2

pub type Plot { last_step: Int, highest_power: Int }

pub fn Plot.new(last_step: Int, largest_mm: F64) -> Plot {
  Plot {
    last_step: max(last_step, 1),
    highest_power: largest_mm.log10().ceil().to_int_clamped(1, 9),
  }
}

pub fn Plot.x(self, step: Int) -> F64 { 100.0 * F64(step) / F64(@last_step) }

pub fn Plot.y(self, mm: F64) -> F64 {
  power = max(mm.log10(), F64(lowest_power))
  100.0 * (F64(@highest_power) - power) / F64(@highest_power - lowest_power)
}

pub fn Plot.line(self, values: [F64]) -> List<Point> {
  List.filled_by(values.size, step => Point { x: @x(step), y: @y(values[step]) })
}

// The label and the height of each power of ten.
pub fn Plot.levels(self) -> List<(Text, F64)> {
  List.filled_by(@highest_power - lowest_power + 1, level => {
    power = lowest_power + level
    mm = F64(10).powi(power)
    (mm.to_fixed(max(-power, 0)), @y(mm))
  })
}

// The whole-degree error at the start, and after each step.
pub fn errors(run: Attempt) -> List<F64> {
  List.filled_by(run.step_count() + 1, step => landing.miss(run.pose_at(step), run.target))
}
