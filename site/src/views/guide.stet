// The key to the drawings, and the list of shortcuts.
import widgets/shortcuts
import ../state/keys

table Mark  | meaning: Str {
  start     | "The starting pose"
  next      | "The pose after the next step"
  solution  | "A pose that lands, found by the search"
  made      | "Where one joint’s turn swings the foot"
  blocked   | "The part of a turn that a limit refuses"
  range_end | "A joint that’s at its limit"
  error     | "The error that remains"
  missed    | "A foothold that this method misses"
  path      | "The foot’s whole path in Walk"
  region    | "Roughly where the foot can go"
  exact     | "Magnified: the foot before rounding"
  rounded   | "Magnified: the foot at whole degrees"
}

pub view Guide() {
  <section class="guide tile">
    <h2>"Reading the drawings"</h2>
    <ul>
      for mark in Mark.all {
        <li><span class="swatch swatch-{mark.name}"></span>{mark.meaning}</li>
      }
    </ul>
    <details>
      <summary>"Keyboard shortcuts"</summary>
      <shortcuts.Sheet commands={keys.commands}/>
    </details>
  </section>
}
