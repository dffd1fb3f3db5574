// Divides the codes of several editions into sets, which can be united. Each starts on its own.
import graph { UnionFind }

// A code of one of a series' editions, which are counted from its oldest.
pub data Place { at: Int, code: Text }

// A place's number in `united` is its position in `places`. One that isn't there is still alone.
pub type Partition { places: Set<Place>, united: UnionFind }
  claim every number: Int {
    if 0 <= number < @places.size {
      0 <= @united.smallest_in_set(number) < @places.size
    } else {
      @united.smallest_in_set(number) == number
    }
  }

pub fn Partition.new() -> Partition {
  claim every place: Place { result.leader(place) == place }

  Partition { places: Set(), united: UnionFind.new() }
}

// Unites the sets that these places are in.
pub fn Partition.unite_all(edit self, places: [Place]) {
  claim every first in places {
    every second in places { @leader(first) == @leader(second) }
  }

  claim @keeps_united(old self)
  claim every part: List<Place> {
    if (old self).respects(part) and not cuts(part, places) { @respects(part) }
  }

  for at, place in places {
    invariant every done in places[..at] { @leader(done) == @leader(places[0]) }
    invariant @keeps_united(old self)

    if at > 0 { @unite(places[0], place) }
  }
}

// The place that stands for this one's whole set.
pub fn Partition.find_leader(edit self, place: Place) -> Place {
  claim result == (old self).leader(place)
  claim every other: Place { @leader(other) == (old self).leader(other) }

  number = @places.position(place) else return place
  @places.key_at(@united.find(number))
}

fn Partition.unite(edit self, first: Place, second: Place) {
  spec leaders = ((old self).leader(first), (old self).leader(second))

  claim @leader(first) == leaders.0 or @leader(first) == leaders.1
  claim every place: Place {
    before = (old self).leader(place)
    @leader(place)
      == if before == leaders.0 or before == leaders.1 { @leader(first) } else { before }
  }

  first_number = @number(first)
  second_number = @number(second)
  _ = @united.union(first_number, second_number)
}

fn Partition.number(edit self, place: Place) -> Int {
  claim @places.position(place) == result
  claim every other in (old @places) { @places.position(other) == (old @places).position(other) }
  claim every other: Place { @leader(other) == (old self).leader(other) }

  if @places.position(place) is some(number) { return number }
  @places.add(place)
  @places.size - 1
}

pub spec fn Partition.leader(self, place: Place) -> Place {
  number = @places.position(place) else return place
  @places.keys().get(@united.smallest_in_set(number)) else place
}

// Whether places that shared a set before still do.
pub spec fn Partition.keeps_united(self, before: Partition) -> Bool {
  every first: Place, second: Place {
    if before.leader(first) == before.leader(second) { @leader(first) == @leader(second) }
  }
}

// Whether `part` has all or none of each set.
pub spec fn Partition.respects(self, part: [Place]) -> Bool {
  every place: Place { part.has(@leader(place)) == part.has(place) }
}

// Whether `part` has some of these places, but not all.
pub spec fn cuts(part: [Place], places: [Place]) -> Bool {
  any first in places {
    any second in places { part.has(first) != part.has(second) }
  }
}
