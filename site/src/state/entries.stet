// The editor's fields, and the notice that one of them gets when its entry is refused.
import ../drawing/words { joint_title }
import ../rules/range_entry { RangeEntry }
import ./bench

pub type Field =
  | length(joint: Int)
  | minimum(joint: Int)
  | maximum(joint: Int)
  | servo_zero(joint: Int)
  | reversed(joint: Int)
  | forward
  | down
  | tolerance
  | damping

// What a notice and a screen reader call it.
pub fn Field.title(self) -> Text {
  match self {
    :length(joint) => "{joint_title(joint)} segment length"
    :minimum(joint) => "{joint_title(joint)} minimum"
    :maximum(joint) => "{joint_title(joint)} maximum"
    :servo_zero(joint) => "{joint_title(joint)} servo zero"
    :reversed(joint) => "{joint_title(joint)} reversed"
    :forward => "Forward"
    :down => "Down"
    :tolerance => "Tolerance"
    :damping => "Damping λ"
  }
}

// `reason` carries on from the field's title, to make a sentence.
pub data Notice { field: Field, reason: Text }

pub var notice: Notice? = none

pub action refuse(field: Field, reason: Text) {
  restart if running

  @notice = Notice { field, reason }
  await sleep(6s)
  @notice = none
}

pub fn dismiss_notice() { @notice = none }

pub fn withdraw_notice(field: Field) {
  if @notice?.field == field { @notice = none }
}

// Takes a limit, a zero or a reversal, or else says why it can't.
pub fn enter(joint: Int, entry: RangeEntry) {
  next = bench.current.with_entry(joint, entry) catch why {
    return refuse(field_of(joint, entry), words.refusal(joint, entry, why))
  }

  bench.apply(next)
}

fn field_of(joint: Int, entry: RangeEntry) -> Field {
  match entry {
    :minimum(_) => :minimum(joint)
    :maximum(_) => :maximum(joint)
    :servo_zero(_) => :servo_zero(joint)
    :reversed(_) => :reversed(joint)
  }
}
