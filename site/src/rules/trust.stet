import ./hall { Room }
import ./warm_ups { worst_miss }

// Says how far the forecast for this room can be trusted.
pub fn trust(room: Room) -> Text {
  if room.warm_ups.is_empty() {
    return "With no warm-up to go by, this room's forecast is only a guess."
  }

  miss = worst_miss(room.warm_ups, room.model())
  if miss > 1.0 {
    return "The forecast misses a warm-up by {miss.to_fixed(1)}°. Check for a wrong reading."
  }

  if room.warm_ups.any(warm_up => warm_up.to >= room.thermostat) {
    return "A warm-up ends at or above the thermostat. If that had cut in, the room really warms faster."
  }

  shortest = room.warm_ups.map(warm_up => Int(warm_up.minutes)).min() else 0
  if room.warm_ups.all(warm_up => warm_up.minutes < 2 * shortest) {
    return "Add a much shorter or longer warm-up, to show how much heat the walls take."
  }

  "The forecast matches these to within {(max((miss * 10.0).ceil(), 1.0) / 10.0).to_fixed(1)}°."
}
