import icons { Icon }
import widgets/shortcuts { Command }
import widgets/tooltips
import ./state/saved
import ./state/trimming
import ./views/timeline { Timeline }
import ./views/verdict { ColdList, Cost, Settings }
import ./views/weather { WeatherSlider }

type Shortcut = undo | redo | cancel_drag

const commands = [
  Command { id: Shortcut.undo, label: "Undo", keys: "mod+z" },
  Command { id: Shortcut.redo, label: "Redo", keys: "mod+shift+z" },
  Command { id: Shortcut.cancel_drag, label: "Cancel a drag", keys: "escape" },
]

fn run(shortcut: Shortcut) {
  match shortcut {
    :undo => saved.undo()
    :redo => saved.redo()
    :cancel_drag => trimming.cancel()
  }
}

view Page() {
  var listener = shortcuts.Listener()

  <div
    class="page"
    on.keydown={if @listener.press(event, commands) is some(shortcut) { run(shortcut) }}
  >
    <header>
      <h1>"Warming the Village Hall"</h1>
      <UndoButtons/>
    </header>
    <main class="planning">
      <Timeline/>
      <aside class="panel" aria-label="Proposal">
        <WeatherSlider/><Settings/><Cost/><ColdList/>
      </aside>
    </main>
    <tooltips.Tooltips/>
  </div>
}

view UndoButtons() {
  <div class="history">
    <button
      class="ghost icon"
      aria-label="Undo"
      data-tip="Undo"
      disabled={not saved.can_undo}
      on.click={saved.undo()}
    >
      <Icon name={icons.undo_2}/>
    </button>
    <button
      class="ghost icon"
      aria-label="Redo"
      data-tip="Redo"
      disabled={not saved.can_redo}
      on.click={saved.redo()}
    >
      <Icon name={icons.redo_2}/>
    </button>
  </div>
}
