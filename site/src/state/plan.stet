// All that follows from the hall and all its clips, including one that's locked or being dragged.
import ../rules/proposal { Proposal }
import ./pressing
import ./saved

live whole = Proposal(saved.hall, pressing.unlocked)

// A view reads just the parts that it shows, so it's only drawn again when one of those changes.
pub live hall = @whole.hall
pub live clips = @whole.clips
pub live program = @whole.program
pub live by_clips = @whole.by_clips
pub live by_timer = @whole.by_timer
