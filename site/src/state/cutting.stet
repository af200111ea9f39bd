// Cutting the waste, and what came of it.
import worker
import ../rules/cut { cut_waste }
import ./saved

pub type Outcome = cut(pence_before: Int, pence_after: Int) | nothing_to_cut | overtaken

// The latest outcome, and the version of the hall that it's about.
var latest: (Outcome, Int)? = none

pub live outcome: Outcome? = if @latest is some((it, version)) and version == saved.version {
  it
} else {
  none
}

pub action press() {
  skip if running

  @latest = none
  hall = copy saved.hall

  // A page that has lost its connection may not be able to load a worker.
  found = await worker.run(() => cut_waste(hall)) else cut_waste(hall)
  if saved.hall != hall { return report(:overtaken) }
  cut = found else return report(:nothing_to_cut)
  if saved.change(it => it = copy cut.hall) { report(:cut(cut.pence_before, cut.pence_after)) }
}

fn report(came_of_it: Outcome) { @latest = (came_of_it, saved.version) }
