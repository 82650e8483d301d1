// Divides an order's lengths among looms, given how much room each has.
import ./cloth { Length, Metres, SetName }

// No length is cut into a piece that's shorter than this.
pub const shortest_cut: Metres = 5

// Packing is a hard problem, so the search gives up after it has tried this many placements.
const max_placements = 5_000

// The part of one length that goes to one loom, which is named by its position.
pub data Cut { loom: Size, metres: Metres }

pub spec fn make_up(cuts: [Cut], metres: Metres) -> Bool {
  cuts.sum(cut => cut.metres) == metres and every cut in cuts { cut.metres > 0 }
}

// Cloth that has to go to a single loom.
type Bundle = matching(SetName) | too_short_to_cut(Size)

fn bundle_of(at: Size, length: Length) -> Bundle? {
  if length.matching_set is some(name) { return :matching(name) }
  if length.metres < shortest_cut * 2 { :too_short_to_cut(at) } else { none }
}

// Returns the cuts of each length, or none if it finds no way to fit them. Earlier looms are filled
// first.
pub fn divide(lengths: [Length], rooms: [Metres]) -> List<List<Cut>>? {
  claim if result is some(found) {
    found.size == lengths.size and every at, length in lengths { make_up(found[at], length.metres) }
  }

  claim if result is some(found) {
    every a, one in lengths {
      every b, other in lengths {
        if one.matching_set is not none and one.matching_set == other.matching_set {
          found[a].size == 1 and found[a][0].loom == found[b][0].loom
        }
      }
    }
  }

  if lengths.sum(length => length.metres) > rooms.sum() { return none }

  var rooms_left = copy rooms, division = List<List<Cut>>()
  looms = try place_bundles(lengths, edit rooms_left)
  for at, length in lengths {
    invariant division.size == at
    invariant every done in 0..at {
      if lengths[done].matching_set is some(name) {
        division[done].size == 1 and looms.get(:matching(name)) == division[done][0].loom
      }
    }

    if bundle_of(at, length) is some(bundle) {
      division.push([Cut { loom: looms[bundle], metres: length.metres }])
    } else {
      division.push(try cut_to_fit(length.metres, edit rooms_left))
    }
  }

  division
}

// Returns each bundle's loom, and takes the bundles out of `rooms`.
fn place_bundles(lengths: [Length], edit rooms: List<Metres>) -> Map<Bundle, Size>? {
  var sizes = Map<Bundle, Metres>()
  for at, length in lengths {
    if bundle_of(at, length) is some(bundle) { sizes.get_or_insert(bundle, 0) += length.metres }
  }

  largest_first = sizes.entry_list().sorted_by(entry => -entry.value.units)
  var search = Search {}
  if not search.place(largest_first.map(entry => entry.value), edit rooms) { return none }

  var looms = Map<Bundle, Size>()
  for at, entry in largest_first { looms[entry.key] = search.looms[at] }
  looms
}

type Search { looms: List<Size> = [], placements: Int = 0 }

// Puts each size on the first loom that has room, and backs up if that leaves none for a later one.
// allow(deep-input): it goes one level deeper for each bundle, and an order has at most 200.
fn Search.place(edit self, sizes: [Metres], edit rooms: List<Metres>) -> Bool {
  decreases sizes.size

  size = sizes.first() else return true
  var tried = Set<Int>()
  for loom in 0..rooms.size {
    // Two looms with the same room lead to the same dead end.
    if rooms[loom] < size or tried.has(rooms[loom].units) { continue }
    if @placements == max_placements { return false }
    @placements += 1
    tried.add(rooms[loom].units)

    rooms[loom] -= size
    @looms.push(loom)
    if @place(sizes[1..], edit rooms) { return true }
    _ = @looms.pop()
    rooms[loom] += size
  }

  false
}

// Spreads an unmarked length over the first looms that have room, and takes it out of `rooms`.
fn cut_to_fit(metres: Metres, edit rooms: List<Metres>) -> List<Cut>? {
  claim if result is some(found) { make_up(found, metres) }

  var cuts = List<Cut>(), left = metres
  for loom in 0..rooms.size {
    piece = if left <= rooms[loom] { left } else { min(rooms[loom], left - shortest_cut) }
    if piece < shortest_cut { continue }
    cuts.push(Cut { loom, metres: piece })
    rooms[loom] -= piece
    left -= piece
    if left == 0 { return cuts }
  }

  none
}
