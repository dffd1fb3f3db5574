// Generates small histories from drafts, which a failing test can shrink.
import editions { Fate }
import ./ground { Edition, Model }

// Every edition draws on the same few spellings, so codes are reused all the time.
pub type Letter = a | b | c | d | e

pub type Choice = keep | rename(Letter) | split(Letter, Letter, Letter?) | merge(Letter) | end

// A fate for each letter that's in use, and a letter to list even if nothing leads to it.
pub type Draft { choices: [Choice; 5], extra: Letter? }

// Each edition can triple the parcels.
pub type Drafts = List<Draft> where it.size <= 5

pub fn drafted_model(drafts: Drafts) -> Model {
  var model = Model {}
  model.add(Edition { codes: ["a", "b", "c", "d"], fates: [] })
  for at, draft in drafts { model.add(draft.edition_after(model.editions[at].codes)) }
  model
}

// Makes a valid edition of any draft, by merging the codes that would continue into a shared one.
pub fn Draft.edition_after(self, earlier: [Text]) -> Edition {
  var arrivals = Map<Text, Int>(), fates = List<(Text, Fate)>()
  if @extra is some(letter) { arrivals[letter.name] = 0 }
  for at, code in reverse earlier {
    for target in @choices[at].targets(code) { arrivals.increment(target) }
  }

  for at, code in earlier {
    targets = @choices[at].targets(code)
    fate: Fate = match @choices[at] {
      :keep | :rename(_) if arrivals[targets[0]] == 1 => :continued(targets[0])
      :keep | :rename(_) | :merge(_) => :merged(targets[0])
      :split(_, _, _) => :split(targets)
      :end => :ended
    }

    fates.push((code, fate))
  }

  Edition { codes: arrivals.keys(), fates }
}

fn Choice.targets(self, code: Str) -> List<Text> {
  match self {
    :keep => [code]
    :rename(letter) | :merge(letter) => [letter.name]
    :split(first, second, third) =>
      Set<Text>.of([first.name, second.name, (third else first).name]).keys()
    :end => []
  }
}

// The proofs about ground would say nothing if the history allowed no parcels.
test "the proofs about ground cover every parcel of the model" (drafts: Drafts) {
  model = drafted_model(drafts)
  history = model.history()
  claim every parcel in model.parcels { history.allows(parcel) }
}
