import ./rules/week { day_minutes }
import ./state/playhead
import ./views/scene { Scene }

view Page() {
  <main>
    <h1>"Warming the Village Hall"</h1>
    <Scene/>
    <button on.click={playhead.toggle_playing()}>
      if playhead.is_playing { "Pause" } else { "Play" }
    </button>
    <input
      type="range"
      aria-label="Playhead"
      min="0"
      max={day_minutes}
      step="5"
      value={Int(playhead.minute)}
      on.input={playhead.scrub_to(value)}
    />
  </main>
}
