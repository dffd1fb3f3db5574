// Generates histories of dozens of codes from a seed.
import editions { Coverage, Fate }
import random { Rng }
import ./ground { Edition, Model }

// The positions of some editions to compare, near and far apart, and in both directions.
pub const wide_pairs = [(0, 1), (0, 3), (0, 6), (2, 4), (3, 0), (5, 4), (6, 0)]

// Seven editions, starting from 40 codes.
pub fn wide_model(seed: u64) -> Model {
  var rng = random.new(seed), model = Model {}
  model.add(Edition { codes: random_codes(edit rng, 40), fates: [] })
  for at in 0..6 {
    redrawn = rng.float() / 2.0
    model.add(random_edition(edit rng, model.editions[at].codes, redrawn))
  }

  model
}

// Spellings for a wide edition. They're drawn from few enough that many are reused.
fn random_codes(edit rng: Rng, count: Size) -> List<Text> {
  rng.sample(List.filled_by(count + 10, number => "{number}"), count)
}

// Renames most codes, and redraws the others among a pool of new ones. A low `redrawn` leaves many
// small groups, and a high one chains them into a few large ones.
fn random_edition(edit rng: Rng, earlier: [Text], redrawn: F64) -> Edition {
  spellings = random_codes(edit rng, earlier.size + rng.between(4, 14))
  pool = spellings[earlier.size..]
  var codes = copy pool, fates = List<(Text, Fate)>()
  for at, code in earlier {
    if rng.chance(redrawn) {
      fates.push((code, random_change(edit rng, pool)))
    } else {
      fates.push((code, :continued(spellings[at])))
      codes.push(spellings[at])
    }
  }

  rng.shuffle(edit codes)
  rng.shuffle(edit fates)
  Edition { codes, fates }
}

fn random_change(edit rng: Rng, pool: [Text]) -> Fate {
  match rng.below(20) {
    0 => :ended
    1 => :split(rng.sample(pool, 1))
    2..=10 => :merged(pool[rng.below(pool.size)])
    else => :split(rng.sample(pool, rng.between(2, 4)))
  }
}

test "the wide histories have large groups of every coverage" {
  var seen = Set<Coverage>()
  for seed in 0..30 {
    for group in wide_model(u64(seed)).groups(0, 2) {
      if group.from.size > 5 and group.to.size > 5 { seen.add(group.coverage) }
    }
  }

  expect seen.size == Coverage.all.size
}
