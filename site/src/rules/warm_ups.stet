// Finds how a room behaves from the warm-ups that the caretaker has watched.
import json { Json }
import ./heat { Degrees, Model, Walls, to_float }

pub type Reading = Degrees where -30.0 <= it <= 40.0, "Give a temperature from -30 to 40."
pub type Length = Int where 10 <= it <= 720, "Give from 10 to 720 minutes."

// The room went from one temperature to another, after a night without heat.
pub data WarmUp { outside: Reading, from: Reading, to: Reading, minutes: Length } where from < to
pub WarmUp is Json

// These stand in for whatever the warm-ups don't tell.
const usual_lift = 12.0
const usual_soak = 1.0

// What the model says the thermometer would have read at the end.
pub fn WarmUp.predicted(self, model: Model) -> F64 {
  model.warm_up(to_float(@from), to_float(@outside), @minutes).air
}

fn WarmUp.miss(self, model: Model) -> F64 { @predicted(model) - to_float(@to) }

pub fn worst_miss(warm_ups: [WarmUp], model: Model) -> F64 {
  var worst = 0.0
  for warm_up in warm_ups { worst = max(worst, warm_up.miss(model).abs()) }
  worst
}

// One warm-up tells the radiators' lift. A short one and a long one also tell the walls' soak.
pub fn fit(warm_ups: [WarmUp], walls: Walls) -> Model {
  if warm_ups.is_empty() { return Model { lift: usual_lift, soak: usual_soak, walls } }

  var best = with_best_lift(warm_ups, usual_soak, walls)
  var least_error = error(warm_ups, best)

  // The soaks run from a fifth of the usual one to five times it, 4% apart. Much more than that
  // would be too quick for a step of five minutes to follow.
  for notch in -40..=40 {
    model = with_best_lift(warm_ups, usual_soak * (F64(notch) * 0.04).exp(), walls)
    if error(warm_ups, model) < least_error {
      (best, least_error) = (model, error(warm_ups, model))
    }
  }

  best
}

// An unusual soak counts slightly against a model, so that it's only chosen on some evidence.
fn error(warm_ups: [WarmUp], model: Model) -> F64 {
  oddness = (model.soak / usual_soak).ln()
  warm_ups.sum(warm_up => warm_up.miss(model).powi(2)) + 0.005 * oddness.powi(2)
}

// A warm-up's end rises in a straight line with the lift, so least squares gives the best one.
fn with_best_lift(warm_ups: [WarmUp], soak: F64, walls: Walls) -> Model {
  var products = 0.0, squares = 0.0
  for warm_up in warm_ups {
    unheated = warm_up.predicted(Model { lift: 0.0, soak, walls })
    per_lift = warm_up.predicted(Model { lift: 1.0, soak, walls }) - unheated
    products += per_lift * (to_float(warm_up.to) - unheated)
    squares += per_lift * per_lift
  }

  // On a warm day the weather alone may explain the rise, but radiators never cool a room.
  Model { lift: max(products / squares, 0.5), soak, walls }
}
