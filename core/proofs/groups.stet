// The terms that the stages of `find_groups` use in their claims, and lemmas about the codes that
// survive to the end of a route.

part of groups

// Whether these are the codes that a side's own lead to after each number of steps.
spec fn Side.leads_through(self, reached: [Set<Text>]) -> Bool {
  reached.size == @route.size + 1
    and identical(reached[0], @codes)
    and every step, fates in @route { are_targets(reached[step], fates, reached[step + 1]) }
}

spec fn are_targets(codes: Set<Text>, fates: Fates, targets: Set<Text>) -> Bool {
  every target: Text {
    targets.has(target) == any code: Text { codes.has(code) and links(fates, code, target) }
  }
}

// Whether `part` has both or neither of any two codes that share a label.
spec fn follows_labels(part: Group, from: Labels, to: Labels) -> Bool {
  agree(from, part.from, from, part.from)
    and agree(from, part.from, to, part.to)
    and agree(to, part.to, to, part.to)
}

spec fn agree(labels: Labels, codes: [Text], other_labels: Labels, others: [Text]) -> Bool {
  every code: Text, other: Text {
    if labels.has(code) and labels.get(code) == other_labels.get(other) {
      codes.has(code) == others.has(other)
    }
  }
}

// Whether a group has just the codes with this label.
spec fn has_label(group: Group, label: Int, from: Labels, to: Labels) -> Bool {
  (every code: Text { group.from.has(code) == (from.get(code) == label) })
    and every code: Text { group.to.has(code) == (to.get(code) == label) }
}

spec fn is_numbering(numbers: Labels, codes: Set<Text>) -> Bool {
  numbers.size == codes.size and every code: Text { numbers.get(code) == codes.position(code) }
}

// Whether a code has this number, or one that's been united with it.
spec fn holds_number(labels: Labels, code: Text, number: Int, united: UnionFind) -> Bool {
  labels.get(code) is some(held) and united.smallest_in_set(held) == united.smallest_in_set(number)
}

spec fn stays_united(before: UnionFind, after: UnionFind) -> Bool {
  every a: Int, b: Int {
    if before.smallest_in_set(a) == before.smallest_in_set(b) {
      after.smallest_in_set(a) == after.smallest_in_set(b)
    }
  }
}

// Whether each number is that of a code that leads to its holder in this many steps.
spec fn come_from(carried: Labels, from: Side, steps: Int) -> Bool {
  every holder, number in carried {
    0 <= number < from.codes.size and reaches(from.route, from.codes.key_at(number), steps, holder)
  }
}

// Says for each number whether `part` has its code.
spec fn chosen_by(part: Group, from: Side) -> [Bool] {
  claim result.size == from.codes.size
  claim every number in 0..result.size {
    result[number] == part.from.has(from.codes.key_at(number))
  }

  from.codes.keys().map(code => part.from.has(code))
}

// Whether no chosen number is united with one that isn't.
spec fn keeps_apart(united: UnionFind, chosen: [Bool]) -> Bool {
  every number: Int {
    chosen.get(united.smallest_in_set(number)) == chosen.get(number)
  }
}

// Whether these fates never bring a chosen number and one that isn't to the same survivor.
spec fn never_meet(numbers: Labels, fates: Fates, survivors: Set<Text>, chosen: [Bool]) -> Bool {
  every code, number in numbers {
    every other, other_number in numbers {
      every target: Text {
        if survivors.has(target) and links(fates, code, target) and links(fates, other, target) {
          chosen.get(number) == chosen.get(other_number)
        }
      }
    }
  }
}

// A code survives just if it leads to one that does.
proof fn survivors_lead_on(from: Side, to: Side, survivors: [Set<Text>], step: Int) {
  require are_opposite(from, to), to.leads_through(survivors), 0 <= step < from.route.size

  spec left = from.route.size - 1 - step

  claim every code: Text {
    survivors[left + 1].has(code) == any target: Text {
      survivors[left].has(target) and links(from.route[step], code, target)
    }
  }
}

// Two codes that meet in a survivor are related to the same code in the end, so a closed group has
// both or neither.
proof fn meeting_binds(from: Side, to: Side, survivors: [Set<Text>], part: Group, step: Int) {
  require are_opposite(from, to), to.leads_through(survivors), is_closed(from, to, part)
  require 0 <= step <= from.route.size
  decreases from.route.size - step
  claim every code: Text, other: Text, met: Text {
    if from.codes.has(code)
        and reaches(from.route, code, step, met)
        and from.codes.has(other)
        and reaches(from.route, other, step, met)
        and survivors[from.route.size - step].has(met) {
      part.from.has(code) == part.from.has(other)
    }
  }

  if step < from.route.size {
    survivors_lead_on(from, to, survivors, step)
    meeting_binds(from, to, survivors, part, step + 1)
  }
}
