// The keyboard's shortcuts. The arrows and the space bar are left to whichever control has the
// focus.
import widgets/shortcuts { Command }
import ./history
import ./playback

pub type Shortcut = play | step | step_back | rewind | undo | redo

pub const commands: List<Command<Shortcut>> = [
  Command { id: Shortcut.play, label: "Play or pause", keys: "k" },
  Command { id: Shortcut.step, label: "Step forward", keys: "l" },
  Command { id: Shortcut.step_back, label: "Step backward", keys: "j" },
  Command { id: Shortcut.rewind, label: "Rewind", keys: "r" },
  Command { id: Shortcut.undo, label: "Undo", keys: "mod+z" },
  Command { id: Shortcut.redo, label: "Redo", keys: "mod+shift+z" },
]

var listener = shortcuts.Listener()

pub fn press(event: KeyEvent) {
  shortcut = @listener.press(event, commands) else return
  match shortcut {
    :play => playback.play_or_pause()
    :step => playback.step_forward()
    :step_back => playback.step_back()
    :rewind => playback.rewind()
    :undo => history.undo_change()
    :redo => history.redo_change()
  }
}
