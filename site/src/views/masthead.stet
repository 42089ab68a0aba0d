// The page's title, and the buttons that replace the whole setup.
import icons { Icon }
import widgets/menus
import ../drawing/words
import ../rules/examples { Example }
import ../rules/setup { Setup }
import ../state/bench
import ../state/history
import ../state/saving

pub view Masthead() {
  <header>
    <hgroup>
      <h1>"Reaching for a Foothold"</h1>
      <p>"Watch two ways of aiming a robot’s leg, and see what stalls them."</p>
    </hgroup>
    <div class="examples" role="group" aria-label="Examples">
      for example in Example.all {
        <Choice title={example.title} offered={example.setup()}/>
      }
      <Choice title="My leg" offered={saving.kept_legs.first()}/>
      <EarlierLegs/>
    </div>
    <div>
      <button
        class="ghost icon"
        aria-label="Undo"
        data-tip="Undo"
        disabled={not history.can_undo}
        on.click={history.undo_change()}
      >
        <Icon name={icons.undo_2}/>
      </button>
      <button
        class="ghost icon"
        aria-label="Redo"
        data-tip="Redo"
        disabled={not history.can_redo}
        on.click={history.redo_change()}
      >
        <Icon name={icons.redo_2}/>
      </button>
    </div>
  </header>
}

view EarlierLegs() {
  <menus.Menu class="small" disabled={saving.kept_legs.size < 2}>
    view label() { "Earlier legs" }
    for place, kept in saving.kept_legs key place {
      if place == 0 { continue }
      <menus.MenuItem on.click={bench.open(kept)}>
        <span class="dimensions">{words.dimensions(kept.segments)}</span>
      </menus.MenuItem>
    }
  </menus.Menu>
}

// One with nothing to offer keeps its place, so that entering a length doesn't shift the others.
view Choice(title: Str, offered: Setup?) {
  <button
    class="small"
    aria-pressed={offered == bench.current}
    disabled={offered is none}
    on.click={if offered is some(chosen) { bench.open(chosen) }}
  >
    {title}
  </button>
}
