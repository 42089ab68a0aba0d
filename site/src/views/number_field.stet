// Fields whose number takes effect once it's entered, since a half-typed limit would push the
// starting pose about. An entry that's out of bounds is turned down, and the old number comes back.
import ../rules/leg { Mm, to_float }

type Refusal { field: Text, reason: Text }

var refusal: Refusal? = none

// Puts a notice by a field. `reason` carries on from the field's name, to make a sentence.
pub action refuse(field: Text, reason: Text) {
  restart if running

  @refusal = Refusal { field, reason }
  await sleep(6s)
  @refusal = none
}

pub fn withdraw_notice(field: Str) {
  if @refusal is some(refused) and refused.field == field { @refusal = none }
}

// `name` is for a field whose label alone doesn't say which one it is.
pub view MmField(
  label: Str,
  shown: Mm,
  bounds: (Mm, Mm),
  name: Str? = none,
  rounding: Round = :half_up,
  on.enter: Mm,
) {
  fn enter(entry: Str) {
    (least, most) = bounds
    if entry.to_float() is some(number) and to_float(least) <= number <= to_float(most) {
      on.enter(Mm.from_float(number, rounding) else panic("a number within bounds fits"))
    } else {
      refuse(name else label, "has to be from {least} to {most} mm.")
    }
  }

  <Field
    label={label}
    name={name else label}
    shown="{shown}"
    type="number"
    step="any"
    on.enter={enter(value)}
  />
}

pub view WholeField(label: Str, name: Str, shown: Int, bounds: (Int, Int), on.enter: Int) {
  fn enter(entry: Str) {
    (least, most) = bounds
    if entry.to_int() is some(number) and least <= number <= most {
      on.enter(number)
    } else {
      refuse(name, "has to be a whole number from {least} to {most}.")
    }
  }

  <Field label={label} name={name} shown="{shown}" type="number" on.enter={enter(value)}/>
}

// It's a text field, since a number field reports an entry such as "9-" as blank.
pub view WholeOrBlankField(label: Str, name: Str, shown: Int?, bounds: (Int, Int), on.enter: Int?) {
  fn enter(entry: Str) {
    (least, most) = bounds
    if entry.is_blank() {
      on.enter(none)
    } else if entry.trim().to_int() is some(number) and least <= number <= most {
      on.enter(number)
    } else {
      refuse(name, "has to be a whole number from {least} to {most}, or blank.")
    }
  }

  <Field
    label={label}
    name={name}
    shown={if shown is some(number) { "{number}" } else { "" }}
    inputmode="numeric"
    autocomplete="off"
    on.enter={enter(value)}
  />
}

view Field(label: Str, name: Str, shown: Str, on.enter: Text, ...input) {
  <label on.input={@refusal = none}>
    {label}
    <input aria-label={name} value={shown} on.change={on.enter(value)} .../>
  </label>
  <Notice name={name}/>
}

pub view Notice(name: Str) {
  if @refusal is some(refused) and refused.field == name {
    <p role="alert" on.mouseup={@refusal = none}>"{name} {refused.reason}"</p>
  }
}
