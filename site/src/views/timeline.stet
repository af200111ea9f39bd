// One day of the week, laid out like a video editor's tracks under the picture of the hall.
import icons { Icon }
import widgets/tabs
import ../rules/grouping
import ../rules/week { Day, clock_text, day_minutes, length_text, tick_minutes }
import ../state/plan
import ../state/playhead { Source }
import ./bars { Bar, HeatStrip, percent }
import ./clip_lane { ClipLane }
import ./clip_tools { ClipTools }
import ./room_lane { RoomLane, RoomReadings }
import ./scene { Scene }

pub view Timeline() {
  <section class="panel timeline" aria-label="Timeline">
    <Scene/>
    <DayTabs/>
    <tabs.Panel id="days" class="day">
      <ClipTools/>
      <div class="tracks">
        <Track class="ruler-track">
          view head() { <PlayButton/> }
          <Ruler/>
        </Track>
        <Track>
          view head() {
            <strong>"My clips"</strong> <small>
              {length_text(plan.clips.on(playhead.day).minutes())}
            </small>
          }
          <ClipLane/>
        </Track>
        <Track>
          view head() { <strong>"Timer"</strong> <small>{sharing_days()}</small> }
          <TimerLane/>
        </Track>
        for at, room in plan.hall.rooms key at {
          <Track class="room-track">
            view head() { <strong>{room.name}</strong> <RoomReadings at={at}/> }
            <RoomLane at={at}/>
          </Track>
        }
        <div class="overlay">
          <div class="playhead" style.left="{percent(playhead.minute)}%"></div>
        </div>
      </div>
      <SourceSwitch/>
    </tabs.Panel>
  </section>
}

view Track(head: view(), children: view(), ...div) {
  <div class="track" ...>
    <div class="head">head()</div>
    <div class="lane">children()</div>
  </div>
}

view DayTabs() {
  <tabs.Tabs
    id="days"
    class="days"
    aria-label="Day"
    items={Day.all}
    selected={playhead.day}
    on.select={playhead.show_day(value)}
  >
    view label(day) {
      <span class="day-name">
        {day.short}
        if playhead.outlook.cold.any(entry => entry.booking.day == day) {
          <span class="cold-mark" role="img" aria-label="has a cold booking">
            <Icon name={icons.snowflake}/>
          </span>
        }
      </span>
      <HeatStrip clips={plan.clips.on(day)} timer={plan.by_timer.heating.on(day)}/>
    }
  </tabs.Tabs>
}

view PlayButton() {
  <button class="primary small" on.click={playhead.toggle_playing()}>
    if playhead.is_playing {
      <Icon name={icons.pause}/> "Pause"
    } else {
      <Icon name={icons.play}/> "Play"
    }
  </button>
}

view Ruler() {
  <div class="hours" aria-hidden="true">
    for hour in 0..24 by 3 { <span>{clock_text(hour * 60)}</span> }
  </div>
  <input
    type="range"
    aria-label="Playhead"
    aria-valuetext={clock_text(playhead.minute)}
    min="0"
    max={day_minutes}
    step={tick_minutes}
    value={Int(playhead.minute)}
    on.input={playhead.scrub_to(value)}
  />
}

fn sharing_days() -> Text {
  grouping.label(plan.program.groups[plan.program.group_of(playhead.day)].days)
}

view TimerLane() {
  <div class="timer-lane">
    for at, span in plan.by_timer.heating.on(playhead.day).spans key at {
      <Bar span={span} class="setting" title={span.label()}><span>{span.label()}</span></Bar>
    }
  </div>
}

view SourceSwitch() {
  <div class="source">
    <span class="key air">"Air"</span>
    <span class="key walls">"Walls"</span>
    <span class="key booked">"Booked, up to the temperature it wants"</span>
    <span class="muted end" id="source-label">"Temperatures with"</span>
    <div class="segmented" role="group" aria-labelledby="source-label">
      for source in Source.all {
        <button
          class="small"
          aria-pressed={playhead.source == source}
          on.click={playhead.show_source(source)}
        >
          {source.label}
        </button>
      }
    </div>
  </div>
}
