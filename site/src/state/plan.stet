// All that follows from the hall and its clips, including one that's being dragged.
import ../rules/outlook { look_ahead }
import ../rules/squeeze { propose }
import ./saved
import ./trimming

pub live hall = saved.hall
pub live clips = trimming.clips
pub live program = propose(@clips, @hall.timer)
pub live by_clips = look_ahead(@hall, @clips)
pub live by_timer = look_ahead(@hall, @program.heating())
