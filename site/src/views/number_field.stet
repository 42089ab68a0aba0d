// Fields whose number takes effect once it's entered, since a half-typed limit would push the
// starting pose about. An entry that's out of bounds is turned down, and the old number comes back.
import ../rules/leg { Mm, to_float }
import ../state/entries { Field }

pub view MmField(
  label: Str,
  field: Field,
  shown: Mm,
  bounds: (Mm, Mm),
  rounding: Round = :half_up,
  on.enter: Mm,
) {
  fn enter(entry: Str) {
    (least, most) = bounds
    if entry.to_float() is some(number) and to_float(least) <= number <= to_float(most) {
      on.enter(Mm.from_float(number, rounding) else panic("a number within bounds fits"))
    } else {
      entries.refuse(field, "has to be from {least} to {most} mm.")
    }
  }

  <Input
    label={label}
    field={field}
    shown="{shown}"
    type="number"
    step="any"
    on.enter={enter(value)}
  />
}

pub view WholeField(label: Str, field: Field, shown: Int, bounds: (Int, Int), on.enter: Int) {
  fn enter(entry: Str) {
    (least, most) = bounds
    if entry.to_int() is some(number) and least <= number <= most {
      on.enter(number)
    } else {
      entries.refuse(field, "has to be a whole number from {least} to {most}.")
    }
  }

  <Input label={label} field={field} shown="{shown}" type="number" on.enter={enter(value)}/>
}

// It's a text field, since a number field reports an entry such as "9-" as blank.
pub view WholeOrBlankField(
  label: Str,
  field: Field,
  shown: Int?,
  bounds: (Int, Int),
  on.enter: Int?,
) {
  fn enter(entry: Str) {
    (least, most) = bounds
    if entry.is_blank() {
      on.enter(none)
    } else if entry.trim().to_int() is some(number) and least <= number <= most {
      on.enter(number)
    } else {
      entries.refuse(field, "has to be a whole number from {least} to {most}, or blank.")
    }
  }

  <Input
    label={label}
    field={field}
    shown={if shown is some(number) { "{number}" } else { "" }}
    inputmode="numeric"
    autocomplete="off"
    on.enter={enter(value)}
  />
}

view Input(label: Str, field: Field, shown: Str, on.enter: Text, ...input) {
  <label on.input={entries.dismiss_notice()}>
    {label}
    <input aria-label={field.title()} value={shown} on.change={on.enter(value)} .../>
  </label>
  <Notice field={field}/>
}

pub view Notice(field: Field) {
  if entries.notice is some(notice) and notice.field == field {
    <p role="alert" on.mouseup={entries.dismiss_notice()}>"{field.title()} {notice.reason}"</p>
  }
}
