// The keyboard's shortcuts.
import widgets/shortcuts { Command }
import ./chart/pointer { Tool }
import ./panels/next_star
import ./preview
import ./session

pub type Action = measure | choose(Tool) | play | undo | redo

pub const commands: List<Command<Action>> = [
  Command { id: :measure, label: "Mark the next star as measured", keys: "m" },
  Command { id: :choose(:pin), label: "Pin stars", keys: "p" },
  Command { id: :choose(:paint), label: "Paint cloud", keys: "c" },
  Command { id: :choose(:erase), label: "Erase cloud", keys: "e" },
  Command { id: :play, label: "Play or pause the preview", keys: "k" },
  Command { id: :undo, label: "Undo", keys: "mod+z" },
  Command { id: :redo, label: "Redo", keys: "mod+shift+z" },
]

var listener = shortcuts.Listener()

pub fn press(event: KeyEvent) {
  if event.key == "Escape" { pointer.cancel_stroke() }

  // A key that's held down mustn't measure star after star.
  if event.repeat { return }
  chosen = @listener.press(event, commands) else return
  pointer.cancel_stroke()
  match chosen {
    :measure => next_star.measure(session.tour.visits.first() else return)
    :choose(tool) => pointer.choose(tool)
    :play => preview.play_or_pause()
    :undo => session.step_back()
    :redo => session.step_forward()
  }
}
