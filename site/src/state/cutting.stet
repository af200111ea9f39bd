// Cutting the waste, and what came of it.
import worker
import ../rules/cut { cut_waste }
import ./notice { Notice }
import ./saved

pub type Outcome = cut(pence_before: Int, pence_after: Int) | nothing_to_cut | overtaken

var latest = Notice<Outcome>()

pub live outcome: Outcome? = @latest.current()

pub action press() {
  skip if running

  @latest.clear()
  hall = copy saved.hall

  // A page that has lost its connection may not be able to load a worker.
  found = await worker.run(() => cut_waste(hall)) else cut_waste(hall)
  if saved.hall != hall { return @latest.post(:overtaken) }
  cut = found else return @latest.post(:nothing_to_cut)
  if saved.change(it => it = copy cut.hall) {
    @latest.post(:cut(cut.pence_before, cut.pence_after))
  }
}
