// Generates names and values for a model's editions.
import random { Rng }
import ./ground { Model, Values }

// Names editions in any order. Some are left out, and some are repeated.
pub fn random_names(model: Model, edit rng: Rng) -> List<Text> {
  List.filled_by(rng.below(2 * model.editions.size + 1), _ => "{rng.below(model.editions.size)}")
}

// Leaves some codes without a value, and gives some others one at the very edge of an Int.
pub fn random_values(model: Model, edit rng: Rng) -> Values {
  (unset, extreme) = (rng.float() / 4.0, rng.float() / 4.0)
  var values = Values()
  for at, edition in model.editions {
    for code in edition.codes {
      if rng.chance(unset) { continue }
      edge = if rng.chance(0.5) { Int.max_value() } else { Int.min_value() }
      values[("{at}", code)] = if rng.chance(extreme) { edge } else { rng.between(-3, 4) }
    }
  }

  values
}
