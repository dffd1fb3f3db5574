// Divides the codes of several editions into sets, which can be united. Each starts on its own.
import graph { UnionFind }

// A code of one of a series' editions, which are counted from its oldest.
pub data Place { at: Int, code: Text }

// A place's number in `united` is its position in `places`. One that isn't there is still alone.
pub type Partition { places: Set<Place>, united: UnionFind }

pub fn Partition.new() -> Partition { Partition { places: Set(), united: UnionFind.new() } }

// Unites the sets that these places are in.
pub fn Partition.unite_all(edit self, places: [Place]) {
  for at in 1..places.size { @unite(places[0], places[at]) }
}

// The place that stands for this one's whole set.
pub fn Partition.find_leader(edit self, place: Place) -> Place {
  number = @places.position(place) else return place
  @places.key_at(@united.find(number))
}

fn Partition.unite(edit self, first: Place, second: Place) {
  first_number = @number(first)
  second_number = @number(second)
  _ = @united.union(first_number, second_number)
}

fn Partition.number(edit self, place: Place) -> Int {
  if @places.position(place) is some(number) { return number }
  @places.add(place)
  @places.size - 1
}
