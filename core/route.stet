// What claims say about a route, which is the fates of each edition on the way to another.
import ./fate { Fates, links, loses }

// Whether the route's first step, if it has one, has a fate for this code.
pub spec fn can_follow(route: [read Fates], code: Text) -> Bool {
  route.size == 0 or route[0].has(code)
}

// Whether each step leads only to codes that have a fate in the next.
pub spec fn is_unbroken(route: [read Fates]) -> Bool {
  every step in 1..route.size {
    every code: Text, target: Text {
      if links(route[step - 1], code, target) { route[step].has(target) }
    }
  }
}

// Whether a code leads to another in the first `steps` steps of a route.
pub spec fn reaches(route: [read Fates], code: Text, steps: Int, other: Text) -> Bool {
  if not 0 <= steps <= route.size { return false }
  if steps == 0 { return code == other }
  any source: Text {
    reaches(route, code, steps - 1, source) and links(route[steps - 1], source, other)
  }
}

// Whether a code that's `step` steps along a route leads to some ground that ends on the rest of
// it.
pub spec fn loses_along(route: [read Fates], step: Int, code: Text) -> Bool {
  decreases route.size - step

  if not 0 <= step < route.size { return false }
  loses(route[step], code) or any target: Text {
    links(route[step], code, target) and loses_along(route, step + 1, target)
  }
}
