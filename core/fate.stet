// What became of a code in the next edition. A code's "ground" is whatever it stands for, such as a
// district's land or a category's products.
//
// A fate can also be read against time, to say where a code came from. Then a merge is a split, and
// a new code is one that ends. So the same functions follow codes in both directions.

pub type Fate =
  // The named code covers exactly the same ground, whether or not it's spelled the same.
  | continued(Text)
  // The ground was divided among these codes. If there's only one, the rest of the ground ended.
  | split(List<Text>)
  // All the ground is part of this larger code. If no other code leads to it, the rest is new.
  | merged(Text)
  // No code covers the ground any more.
  | ended

// The fate of each code of an edition.
pub type Fates = Map<Text, Fate>

// The codes that took over the ground.
pub fn Fate.targets(self) -> List<Text> {
  claim every code: Text { result.has(code) == @leads_to(code) }

  match self {
    :continued(code) | :merged(code) => [code]
    :split(parts) => parts
    :ended => []
  }
}

// Whether some or all of the ground has no code in the next edition.
pub fn Fate.loses_ground(self) -> Bool {
  match self {
    :continued(_) | :merged(_) => false
    :split(parts) => parts.size < 2
    :ended => true
  }
}

pub spec fn Fate.leads_to(self, target: Text) -> Bool {
  match self {
    :continued(code) | :merged(code) => code == target
    :split(parts) => parts.has(target)
    :ended => false
  }
}

// Whether a code's fate leads to the target.
pub spec fn links(fates: Fates, code: Text, target: Text) -> Bool {
  fates.get(code) is some(fate) and fate.leads_to(target)
}

// Whether a code's fate is to continue as the target.
pub spec fn continues(fates: Fates, code: Text, target: Text) -> Bool {
  fates.get(code) is some(:continued(next)) and next == target
}

// Whether a code's fate says that some of its ground ends.
pub spec fn loses(fates: Fates, code: Text) -> Bool {
  fates.get(code) is some(:ended | :split([] | [_]))
}

// Whether the fates say that some of the target's ground is new: nothing leads to it, or only one
// merge does.
pub spec fn gains(fates: Fates, target: Text) -> Bool {
  every source: Text, other: Text {
    if links(fates, source, target) and links(fates, other, target) {
      other == source and fates.get(source) is some(:merged(_))
    }
  }
}

pub spec fn is_well_formed(fate: Fate) -> Bool {
  if fate is :split(parts) { parts.size > 0 and parts.all_distinct(part => part) } else { true }
}

pub spec fn has_fate(code: Text, stated: [(Text, Fate)]) -> Bool {
  any (source, _) in stated { source == code }
}

pub spec fn count_fates(code: Text, stated: [(Text, Fate)]) -> Int {
  stated.count(((source, _)) => source == code)
}

pub spec fn is_target(code: Text, stated: [(Text, Fate)]) -> Bool {
  any (_, fate) in stated { fate.leads_to(code) }
}

// Whether one code is continued as this one, and another's fate leads to it too.
pub spec fn is_shared(code: Text, stated: [(Text, Fate)]) -> Bool {
  any (source, fate) in stated {
    fate == :continued(code)
      and any (other, other_fate) in stated { other != source and other_fate.leads_to(code) }
  }
}
