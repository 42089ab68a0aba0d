// The parts that the editor's groups of fields are laid out with.

pub view Section(title: Str, children: view()) {
  <section>
    <h2>{title}</h2>
    children()
  </section>
}

pub view Hint(children: view()) {
  <p>children()</p>
}

// A joint's title, beside its fields. The caller's class gives the columns.
pub view JointRow(title: Str, children: view(), ...div) {
  <div class="joint-row" role="group" ...>
    <h3>{title}</h3>
    children()
  </div>
}
