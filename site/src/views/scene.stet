// A picture of the hall with its front wall cut away, at the playhead's moment.
import math { pi }
import ../rules/forecast { outside }
import ../rules/hall { Room }
import ../rules/heat { round_down }
import ../rules/week { clock_text }
import ../state/plan
import ../state/playhead
import ./colors
import ./cutaway { Cutaway, ground }

const width = 1000.0

// Where a room stands in the picture.
data Plot { left: F64, width: F64 }

// The first room is the widest, and the others are built on at its side.
fn plots(rooms: [Room]) -> List<Plot> {
  (main, annexe) = if rooms.size == hall.most_rooms { (200.0, 140.0) } else { (270.0, 170.0) }
  left = (width - main - annexe * F64(rooms.size - 1)) / 2.0
  List.filled_by(rooms.size, at => {
    if at == 0 {
      Plot { left, width: main }
    } else {
      Plot { left: left + main + annexe * F64(at - 1), width: annexe }
    }
  })
}

pub view Scene() {
  live hour = F64(playhead.minute) / 60.0
  live darkness = ((@hour - 12.0).abs() - 3.5).clamp(0.0, 2.5) / 2.5
  live outdoors = round_down(outside(plan.hall.weather, playhead.tick))
  live places = plots(plan.hall.rooms)

  <div class="scene">
    <svg
      viewBox="0 0 {width} 240"
      preserveAspectRatio="xMidYMax slice"
      role="img"
      aria-label="The hall, colored by its temperatures"
    >
      <Sky hour={@hour} darkness={@darkness}/>
      <Land is_frosty={@outdoors <= 0.0} darkness={@darkness}/>
      for at, plot in @places key at {
        <g transform="translate({plot.left} 0)"><Cutaway at={at} width={plot.width}/></g>
      }
    </svg>
    <p class="moment">
      <strong>"{playhead.day.label} {clock_text(playhead.minute)}"</strong>
      <span>"{@outdoors}° outside · heating {if playhead.is_heating { "on" } else { "off" }}"</span>
    </p>
  </div>
}

view Sky(hour: F64, darkness: F64) {
  live sky = colors.of_sky(hour)

  // The sun crosses in a winter's day, and the moon takes the rest of the time.
  live is_day = 7.0 <= hour < 17.0
  live crossed = if @is_day { (hour - 7.0) / 10.0 } else { (hour - 17.0).floor_mod(24.0) / 14.0 }

  <rect width={width} height="240" fill="rgb({@sky.red} {@sky.green} {@sky.blue})"/>
  <g fill="#fff" opacity={darkness}>
    for star in 0..40 {
      <circle cx={star * 211 % 1000} cy={8 + star * star * 37 % 140} r={0.7 + F64(star % 3) * 0.3}/>
    }
  </g>
  <circle
    class={if @is_day { "sun" } else { "moon" }}
    cx={60.0 + 880.0 * @crossed}
    cy={205.0 - 185.0 * (@crossed * pi).sin().abs().pow(0.25)}
    r="13"
  />
}

view Land(is_frosty: Bool, darkness: F64) {
  <g class="land" class.frosty={is_frosty} style.filter="brightness({1.0 - 0.62 * darkness})">
    <path class="far" d="M0 168Q110 128 250 160T560 158T820 150T1000 140V240H0Z"/>
    <path class="church" d="M902 190V124l8-34 8 34v22h26l8 10v34Z"/>
    <path class="near" d="M0 190Q160 168 380 190T760 186T1000 176V240H0Z"/>
    <path
      class="tree"
      d="M112 {ground}V140M112 184l-22-26-4-20M90 158l-16-5M112 170l22-24 5-20M134 146l15-3M112 146l-9-24M112 152l10-34"
    />
    <path
      class="fence"
      d="M850 202H1000M850 210H1000M860 196v22M890 196v22M920 196v22M950 196v22M980 196v22"
    />
    <rect class="grass" y={ground} width={width} height="30"/>
  </g>
}
