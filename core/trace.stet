// Follows a code along a route, which is the fates of each edition on the way to another.
import ./fate { Fates }

pub type Relation =
  // The code was continued through every edition on the way, so it covers the same ground.
  | exact
  // A split or a merge lies on the way, so the codes may share only some of their ground.
  | overlapping

// The codes that one code has led to. An exact trace has just one.
pub data Trace { codes: Set<Text>, relation: Relation }

// Returns where a code has led after each number of steps, from none to the whole route.
pub fn follow(route: [read Fates], code: Text) -> List<Trace> {
  var traces: List<Trace> = [Trace.exactly(code)]
  for step, fates in route { traces.push(traces[step].advance(fates)) }
  traces
}

fn Trace.exactly(code: Text) -> Trace { Trace { codes: Set.of([code]), relation: :exact } }

fn Trace.advance(self, fates: Fates) -> Trace {
  if @relation is :exact and fates[@codes.key_at(0)] is :continued(next) {
    return Trace.exactly(next)
  }

  Trace { codes: targets_of(@codes, fates), relation: :overlapping }
}

// The codes that any of these lead to in one step.
pub fn targets_of(codes: Set<Text>, fates: Fates) -> Set<Text> {
  var targets = Set<Text>()
  for code in codes { targets.extend(fates[code].targets()) }
  targets
}
