import icons { Icon }
import site
import widgets/shortcuts { Command }
import widgets/tabs
import widgets/tooltips
import ./state/pressing
import ./state/saved
import ./views/bookings { Bookings }
import ./views/rooms { Rooms }
import ./views/savings { Savings }
import ./views/start_over { StartOver }
import ./views/timeline { Timeline }
import ./views/timer_screen { TimerScreen }
import ./views/verdict { ColdList, Cost, Settings }
import ./views/weather { WeatherSlider }

// The page works from any folder of a site.
const config = site.Config { base: "./" }

table Screen | label: Str {
  timeline   | "Timeline"
  bookings   | "Bookings"
  rooms      | "Rooms"
  timer      | "Timer"
}

type Shortcut = undo | redo | cancel_drag

const commands = [
  Command { id: Shortcut.undo, label: "Undo", keys: "mod+z" },
  Command { id: Shortcut.redo, label: "Redo", keys: "mod+shift+z" },
  Command { id: Shortcut.cancel_drag, label: "Cancel a drag", keys: "escape" },
]

fn run(shortcut: Shortcut) {
  match shortcut {
    :undo => saved.undo()
    :redo => saved.redo()
    :cancel_drag => pressing.cancel_drag()
  }
}

view Page() {
  var listener = shortcuts.Listener()
  var screen = Screen.timeline

  // The clips' track goes with its screen.
  task end_press {
    restart on @screen

    pressing.abandon()
  }

  fn show_timeline() {
    @screen = :timeline
    Window.scroll_into_view("screens")
  }

  <div
    class="page"
    on.keydown={if @listener.press(event, commands) is some(shortcut) { run(shortcut) }}
  >
    <header>
      <h1>"Warming the Village Hall"</h1>
      <tabs.Tabs
        id="screens"
        class="screens"
        aria-label="Screens"
        items={Screen.all}
        selected={@screen}
        on.select={@screen = value}
      >
        view label(item) { {item.label} }
      </tabs.Tabs>
      <div class="actions"><StartOver on.start_empty={@screen = :rooms}/><UndoButtons/></div>
    </header>
    <main>
      if saved.is_unreadable {
        <p class="alert warning" role="alert">
          "The hall that was saved in this browser couldn't be read, so this is the example."
        </p>
      }
      if saved.was_refused { <p class="alert warning" role="alert">{saved.refusal}</p> }
      <tabs.Panel id="screens" class="screen">
        match @screen {
          :timeline => <BesideProposal has_savings={true} on.show_timeline={show_timeline()}>
            <Timeline/>
          </BesideProposal>
          :bookings => <BesideProposal on.show_timeline={show_timeline()}>
            <Bookings/>
          </BesideProposal>
          :rooms => <BesideProposal on.show_timeline={show_timeline()}><Rooms/></BesideProposal>
          :timer => <TimerScreen on.show_timeline={show_timeline()}/>
        }
      </tabs.Panel>
    </main>
    <tooltips.Tooltips/>
  </div>
}

view BesideProposal(children: view(), has_savings: Bool = false, on.show_timeline) {
  <div class="beside">
    children()
    <aside class="panel" aria-label="Proposal">
      <WeatherSlider/>
      <Settings/>
      <Cost>
        if has_savings { <Savings/> }
      </Cost>
      <ColdList on.show={on.show_timeline()}/>
    </aside>
  </div>
}

view UndoButtons() {
  <div class="history">
    <button
      class="ghost icon"
      aria-label="Undo"
      data-tip="Undo"
      disabled={not saved.can_undo}
      on.click={saved.undo()}
    >
      <Icon name={icons.undo_2}/>
    </button>
    <button
      class="ghost icon"
      aria-label="Redo"
      data-tip="Redo"
      disabled={not saved.can_redo}
      on.click={saved.redo()}
    >
      <Icon name={icons.redo_2}/>
    </button>
  </div>
}
