// The controls beside the cost, which make it less.
import ../rules/hall { InHand }
import ../state/saved

pub view Savings() {
  <div class="savings">
    <label data-tip="How far above what each booking wants the page aims">
      "Degrees in hand"
      <select value={saved.hall.in_hand} on.change={saved.change(it => it.in_hand = value)}>
        for choice in InHand.all { <option value={choice.name}>{choice.label}</option> }
      </select>
    </label>
  </div>
}
