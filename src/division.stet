// Divides an order's lengths among looms, given how much room each has.
import ./cloth { Length, Metres, SetName, shortest_cut }
import ./cutting { Cut, are_cuts_of_each, are_cuts_of }
import ./packing
import ./tight_fit { Effort }

// Packing is a hard problem, so the search stops backing up once it has tried this many placements.
const max_placements = 5_000

// Cloth that has to go to a single loom.
type Bundle = matching(SetName) | too_short_to_cut(Size)

fn may_be_cut(length: Length) -> Bool {
  length.matching_set is none and length.metres >= shortest_cut * 2
}

fn bundle_of(at: Size, length: Length) -> Bundle? {
  if length.matching_set is some(name) { return :matching(name) }
  if may_be_cut(length) { none } else { :too_short_to_cut(at) }
}

// Each length is made up by its cuts, and a matching set's lengths are whole and on one loom.
pub spec fn divides(division: [List<Cut>], lengths: [Length]) -> Bool {
  division.size == lengths.size
    and (every at, length in lengths { are_cuts_of(division[at], length.metres) })
    and every a, one in lengths {
      every b, other in lengths {
        if one.matching_set is not none and one.matching_set == other.matching_set {
          division[a].size == 1
            and division[b].size == 1
            and division[a][0].loom == division[b][0].loom
        }
      }
    }
}

pub spec fn total_of(lengths: [Length]) -> Metres { lengths.sum(length => length.metres) }

pub spec fn part_on(cuts: [Cut], loom: Int) -> Metres {
  cuts.sum(cut => if cut.loom == loom { cut.metres } else { 0 })
}

pub spec fn load_of(division: [List<Cut>], loom: Int) -> Metres {
  division.sum(cuts => part_on(cuts, loom))
}

// Returns the cuts of each length, or none if it finds no way to fit them. Earlier looms are filled
// first, unless that doesn't lead to a fit.
pub fn divide(lengths: [Length], rooms: [Metres]) -> List<List<Cut>>? {
  require every room in rooms { room >= 0 }
  claim if result is some(found) { divides(found, lengths) }

  // No loom is given more than it has room for. This one is checked on every call.
  claim if result is some(found) {
    every loom, room in rooms { load_of(found, loom) <= room }
  }

  // An order that one loom has room for is never refused.
  claim if any room in rooms { room >= total_of(lengths) } { result is not none }

  if lengths.sum(length => length.metres) > rooms.sum() { return none }

  largest_first = bundle_sizes(lengths).entry_list().sorted_by(entry => -entry.value.units)
  loose = lengths.filter(length => may_be_cut(length)).map(length => length.metres)
  (chosen, loose_cuts) = try find_fit(largest_first.map(entry => entry.value), loose, rooms)
  var looms = Map<Bundle, Size>()
  for at, entry in largest_first { looms[entry.key] = chosen[at] }

  var division = List<List<Cut>>(), next = 0
  for at, length in lengths {
    invariant division.size == at
    invariant 0 <= next <= loose.size
    invariant loose[next..]
      == lengths[at..].filter(rest => may_be_cut(rest)).map(rest => rest.metres)
    invariant every done in 0..at { are_cuts_of(division[done], lengths[done].metres) }
    invariant every done in 0..at {
      if lengths[done].matching_set is some(name) {
        division[done].size == 1 and looms.get(:matching(name)) == division[done][0].loom
      }
    }

    if bundle_of(at, length) is some(bundle) {
      division.push([Cut { loom: looms[bundle], metres: length.metres }])
    } else {
      division.push(loose_cuts[next])
      next += 1
    }
  }

  if not fits(division, rooms) { panic("the search never overfills a loom") }
  division
}

fn bundle_sizes(lengths: [Length]) -> Map<Bundle, Metres> {
  var sizes = Map<Bundle, Metres>()
  for at, length in lengths {
    invariant every _, size in sizes { size >= 0 }
    invariant sizes.values().sum()
      == lengths[..at].sum(done => if may_be_cut(done) { 0 } else { done.metres })

    if bundle_of(at, length) is some(bundle) { sizes.get_or_insert(bundle, 0) += length.metres }
  }

  sizes
}

fn fits(division: [List<Cut>], rooms: [Metres]) -> Bool {
  claim if result {
    every loom, room in rooms { load_of(division, loom) <= room }
  }

  var loads = List.filled(rooms.size, Metres.units(0))
  for at, cuts in division {
    invariant every loom, load in loads { load == load_of(division[..at], loom) }

    for done, cut in cuts {
      invariant every loom, load in loads {
        load == load_of(division[..at], loom) + part_on(cuts[..done], loom)
      }

      loads[cut.loom] += cut.metres
    }
  }

  every loom, room in rooms { loads[loom] <= room }
}

// Returns a loom for each of the bundles' sizes, and the cuts of each loose length.
fn find_fit(sizes: [Metres], loose: [Metres], rooms: [Metres]) -> (List<Size>, List<List<Cut>>)? {
  proved require every size in sizes { size >= 0 }
  proved require every length in loose { length >= shortest_cut }
  claim if result is some((_, cuts)) { are_cuts_of_each(cuts, loose) }
  claim if any room in rooms { room >= sizes.sum() + loose.sum() } { result is not none }

  var search = Search { rooms: copy rooms }
  if search.place(sizes, loose) is some(cuts) { return (search.looms, cuts) }
  if sizes.is_empty() or not search.is_spent() { return none }

  // Backing up only reaches the last few bundles, so it can't undo a bad place for an early one.
  looms = try packing.pack(sizes, rooms)
  var rooms_left = copy rooms, effort = Effort {}
  for at, loom in looms { rooms_left[loom] -= sizes[at] }

  (looms, try cutting.cut_all(loose, rooms_left, edit effort))
}

// `looms` has the loom of each bundle that's been placed, and `rooms` has what that leaves.
type Search {
  rooms: List<Metres>,
  looms: List<Size> = [],
  placements: Int = 0,
  effort: Effort = Effort {},
}

// A search that fails before it's spent has tried every way.
fn Search.is_spent(self) -> Bool { @placements >= max_placements or @effort.is_spent() }

// Puts each size on the first loom that has room, and then cuts the loose lengths to fit around
// them. It backs up if that leaves no room for something. Returns the loose lengths' cuts.
// allow(deep-input): it goes one level deeper for each bundle, and an order has at most 200.
fn Search.place(edit self, sizes: [Metres], loose: [Metres]) -> List<List<Cut>>? {
  decreases sizes.size
  proved require every size in sizes { size >= 0 }
  proved require every length in loose { length >= shortest_cut }
  claim if result is some(found) { are_cuts_of_each(found, loose) }
  claim if any room in old @rooms { room >= sizes.sum() + loose.sum() } { result is not none }

  size = sizes.first() else return cutting.cut_all(loose, @rooms, edit @effort)
  var tried = Set<Int>()
  spec all = sizes.sum() + loose.sum()
  for loom in 0..@rooms.size {
    invariant if any room in old @rooms { room >= all } {
      tried.is_empty()
        and @rooms == old @rooms
        and every earlier in 0..loom { @rooms[earlier] < size }
    }

    // Two looms with the same room lead to the same dead end.
    if @rooms[loom] < size or tried.has(@rooms[loom].units) { continue }
    @placements += 1
    tried.add(@rooms[loom].units)

    @rooms[loom] -= size
    @looms.push(loom)
    if @place(sizes[1..], loose) is some(cuts) { return cuts }
    _ = @looms.pop()
    @rooms[loom] += size
    if @is_spent() { break }
  }

  none
}
