// Fields whose number takes effect once it's entered, since a half-typed limit would push the
// starting pose about. An entry that's out of bounds is turned down, and the old number comes back.
import widgets/toasts
import ../rules/leg { Mm, to_float }

// `name` is for a field whose label alone doesn't say which one it is.
pub view MmField(label: Str, shown: Mm, bounds: (Mm, Mm), name: Str? = none, on.enter: Mm) {
  fn enter(entry: Str) {
    (least, most) = bounds
    if entry.to_float() is some(number) and to_float(least) <= number <= to_float(most) {
      on.enter(leg.to_mm(number))
    } else {
      toasts.show("{name else label} has to be from {least} to {most} mm.", kind: :warning)
    }
  }

  <Field label={label} name={name} shown="{shown}" step="any" on.enter={enter(value)}/>
}

pub view WholeField(label: Str, name: Str, shown: Int, bounds: (Int, Int), on.enter: Int) {
  fn enter(entry: Str) {
    (least, most) = bounds
    if entry.to_int() is some(number) and least <= number <= most {
      on.enter(number)
    } else {
      toasts.show("{name} has to be a whole number from {least} to {most}.", kind: :warning)
    }
  }

  <Field label={label} name={name} shown="{shown}" on.enter={enter(value)}/>
}

view Field(label: Str, name: Str?, shown: Str, on.enter: Text, ...input) {
  <label>
    {label}
    <input type="number" aria-label={name} value={shown} on.change={on.enter(value)} .../>
  </label>
}
