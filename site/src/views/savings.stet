// The controls beside the cost, which make it less.
import icons { Icon }
import ../rules/hall { InHand }
import ../rules/outlook { pounds_text }
import ../state/cutting
import ../state/saved

pub view Savings() {
  <div class="savings">
    <button class="small" aria-busy={cutting.press.running} on.click={cutting.press()}>
      <Icon name={icons.scissors}/>"Cut the waste"
    </button>
    <label data-tip="How far above what each booking wants the page aims">
      "Degrees in hand"
      <select value={saved.hall.in_hand} on.change={saved.change(it => it.in_hand = value)}>
        for choice in InHand.all { <option value={choice.name}>{choice.label}</option> }
      </select>
    </label>
    <div role="status">{progress()}</div>
  </div>
}

fn progress() -> Text {
  if cutting.press.running { return "Looking for waste…" }
  match cutting.outcome else return "" {
    :cut(before, after) => "Saved {pounds_text(before - after)} a week, from {pounds_text(before)} to {pounds_text(after)}"
    :nothing_to_cut => "Nothing to cut"
    :overtaken => "The hall changed meanwhile, so nothing was cut. Try it again."
  }
}
