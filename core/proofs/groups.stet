// Lemmas about the codes that survive to the end of a route.

part of groups

// A code survives just if it leads to one that does.
proof fn survivors_lead_on(from: Side, to: Side, survivors: [Set<Text>], step: Int) {
  require are_opposite(from, to), to.leads_through(survivors), 0 <= step < from.route.size

  spec left = from.route.size - 1 - step

  claim every code: Text {
    survivors[left + 1].has(code) == any target: Text {
      survivors[left].has(target) and links(from.route[step], code, target)
    }
  }

  prove are_targets(survivors[left], to.route[left], survivors[left + 1])
  prove every code: Text, target: Text {
    links(to.route[left], target, code) == links(from.route[step], code, target)
  }
}
