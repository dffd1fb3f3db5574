// Follows a code along a route, which is the fates of each edition on the way to another.
import ./fate { Fates, continues, links }
import ./route { can_follow, is_unbroken }

pub type Relation =
  // The code was continued through every edition on the way, so it covers the same ground.
  | exact
  // A split or a merge lies on the way, so the codes may share only some of their ground.
  | overlapping

// The codes that one code has led to.
pub type Trace { pub readonly codes: Set<Text>, pub readonly relation: Relation }
  claim if @relation is :exact { @codes.size == 1 }

// Returns where a code has led after each number of steps, from none to the whole route.
pub fn follow(route: [read Fates], code: Text) -> List<Trace> {
  proved require can_follow(route, code) and is_unbroken(route)
  claim result.size == route.size + 1 and result[0].relation is :exact
  claim every other: Text { result[0].codes.has(other) == (other == code) }
  claim every step, fates in route { is_step(result[step], fates, result[step + 1]) }

  var traces: List<Trace> = [Trace.exactly(code)]
  for step, fates in route {
    invariant traces.size == step + 1
    invariant if step < route.size {
      every other in traces[step].codes { route[step].has(other) }
    }

    traces.push(traces[step].advance(fates))
  }

  traces
}

fn Trace.exactly(code: Text) -> Trace {
  claim result.relation is :exact
    and every other: Text { result.codes.has(other) == (other == code) }

  Trace { codes: Set.of([code]), relation: :exact }
}

fn Trace.advance(self, fates: Fates) -> Trace {
  proved require every code in @codes { fates.has(code) }
  claim is_step(self, fates, result)

  if @relation is :exact and fates[@codes.key_at(0)] is :continued(next) {
    return Trace.exactly(next)
  }

  Trace { codes: targets_of(@codes, fates), relation: :overlapping }
}

// The codes that any of these lead to in one step.
pub fn targets_of(codes: Set<Text>, fates: Fates) -> Set<Text> {
  proved require every code in codes { fates.has(code) }
  claim every target: Text {
    result.has(target) == any code: Text { codes.has(code) and links(fates, code, target) }
  }

  var targets = Set<Text>()
  for code in codes { targets.extend(fates[code].targets()) }
  targets
}

// Whether one step by these fates turns `before` into `after`.
pub spec fn is_step(before: Trace, fates: Fates, after: Trace) -> Bool {
  (every target: Text {
    after.codes.has(target)
      == any code: Text { before.codes.has(code) and links(fates, code, target) }
  })
    and every target: Text {
      after.is_exactly(target)
        == any code: Text { before.is_exactly(code) and continues(fates, code, target) }
    }
}

pub spec fn Trace.is_exactly(self, code: Text) -> Bool { @relation is :exact and @codes.has(code) }
