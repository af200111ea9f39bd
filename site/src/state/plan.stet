// The hall, which is saved in the browser, and all that follows from it.
import storage
import ../rules/draft { draft }
import ../rules/example
import ../rules/outlook { look_ahead }
import ../rules/squeeze { propose }

live store = storage.slot("village-hall", example.village_hall())

pub live hall = @store.value
pub live clips = @hall.clips else draft(@hall)
pub live program = propose(@clips, @hall.timer)
pub live by_clips = look_ahead(@hall, @clips)
pub live by_timer = look_ahead(@hall, @program.heating())
