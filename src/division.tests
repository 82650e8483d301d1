import random
import ./full_search
import ./samples { marked, unmarked }

// Shows each length's cuts, as metres@loom.
fn divided(lengths: [Length], rooms: [Metres]) -> Text {
  division = divide(lengths, rooms) else return "no fit"
  division
    .map(
      cuts => cuts.map(cut => "{cut.metres.text().without_trailing_zeros()}@{cut.loom}").join("+")
    )
    .join(" ")
}

expect divided([unmarked(50)], [60, 60]) == "50@0"
expect divided([unmarked(50.25)], [30, 0, 60]) == "30@0+20.25@2"
expect divided([unmarked(50)], [30, 19.99]) == "no fit"
expect divided([unmarked(50)], []) == "no fit"

test "a length isn't cut into scraps" {
  expect divided([unmarked(31)], [30, 30]) == "26@0+5@1"
  expect divided([unmarked(20)], [4, 30]) == "20@1"
  expect divided([unmarked(6), unmarked(8)], [8, 6]) == "6@1 8@0"
}

test "a matching set goes whole to a loom that has room for it" {
  suit = [marked(20, "suit"), unmarked(30), marked(15, "suit")]
  expect divided(suit, [30, 35]) == "20@1 30@0 15@1"
  expect divided(suit, [34, 34]) == "no fit"
}

test "the search backs up when the first fit is a dead end" {
  sets = [marked(30, "a"), marked(30, "b"), marked(20, "c"), marked(20, "d"), marked(20, "e")]
  expect divided(sets, [70, 50]) == "30@0 30@1 20@0 20@0 20@1"
}

test "a tight order fits, whichever length comes first" {
  expect divided([unmarked(26), unmarked(17)], [20, 24]) == "20@0+6@1 17@1"
  expect divided([unmarked(17), unmarked(26)], [20, 24]) != "no fit"
}

test "two lengths are both cut, if nothing else fits" {
  expect divided([unmarked(12), unmarked(14)], [13, 13]) == "7@0+5@1 6@0+8@1"
}

test "a set moves to make room for a length that can't be cut around it" {
  expect divided([marked(8, "suit"), unmarked(12)], [12, 8]) == "8@1 12@0"
}

// Each length needs a 9 m loom and a 6 m one, so none may take two of the larger.
test "twenty lengths that all have to be cut are fitted on forty looms" {
  rooms: List<Metres> = List.filled_by(40, loom => if loom < 20 { 9 } else { 6 })
  expect divided(List.filled(20, unmarked(14)), rooms) != "no fit"
}

test "a hopeless search ends" {
  sets = List.filled_by(41, at => marked(Metres.units(3_400 + at), "set-{at}"))
  expect divided(sets, List.filled_by(20, at => Metres.units(10_000 + at))) == "no fit"
}

// Each loom can take only one piece, and each length needs two.
test "a hopeless search for cuts ends" {
  count = each(8, 40, 200)
  expect divided(List.filled(count, unmarked(12)), List.filled(count * 3 / 2, 8)) == "no fit"
}

type Small = Int where 1 <= it <= 9

// Tries each of the 243 ways to put five sets on three looms.
fn can_pack(sizes: [Small; 5], rooms: [Int]) -> Bool {
  for way in 0..243 {
    var loads = [0; 3]
    for at, size in sizes { loads[way / 3.pow(at) % 3] += size }
    if [0, 1, 2].all(loom => loads[loom] <= rooms[loom]) { return true }
  }

  false
}

test "a few sets are fitted whenever they can be" (sizes: [Small; 5], halves: [Small; 3]) {
  sets = List.filled_by(5, at => marked(Metres.units(sizes[at] * 100), "set-{at}"))
  rooms = halves.map(half => half * 2)
  expect (divide(sets, rooms.map(room => Metres.units(room * 100))) is not none)
    == can_pack(sizes, rooms)
}

type Line { metres: Amount, set: Label? }
type Amount = Metres where 0 < it <= 40
type Label = a | b
type Room = Metres where 0 <= it <= 90

test "no loom is overfilled, and ample room is never refused" (lines: [Line; 4], rooms: [Room; 5]) {
  lengths = lines.map(line => {
    if line.set is some(label) { marked(line.metres, label.name) } else { unmarked(line.metres) }
  })

  expect divide(lengths, rooms.map(room => Metres.units(room.units)) + [170]) is not none
  division = divide(lengths, rooms.map(room => Metres.units(room.units))) else return
  for loom, room in rooms {
    expect division.sum(cuts => cuts.filter(cut => cut.loom == loom).sum(cut => cut.metres)) <= room
  }
}

// Divides whole metres, and expects a sound answer just when a full search finds one.
fn expect_same_as_full_search(lengths: [Length], rooms: [Int]) {
  found = divide(lengths, rooms.map(room => Metres.units(room * 100)))
  expect (found is not none) == full_search.fits(lengths, rooms)
  division = found else return
  expect division.all(cuts => cuts.size == 1 or cuts.all(cut => cut.metres >= 5))
  for loom, room in rooms {
    load = division.sum(cuts => cuts.filter(cut => cut.loom == loom).sum(cut => cut.metres))
    expect load.units <= room * 100
  }
}

test "any two lengths of up to 26 m are fitted on two looms whenever they can be" {
  set_time_limit(120s)
  for first in 4..=26 {
    for second in 4..=26 {
      lengths = [first, second].map(metres => unmarked(Metres.units(metres * 100)))
      for room in 0..=first + second {
        for spare in 0..=2 {
          expect_same_as_full_search(lengths, [room, first + second + spare - room])
        }
      }
    }
  }
}

// Generated rooms would seldom be tight, so these are dealt out of the order's own total.
test "a small, tight order is fitted whenever it can be" (seed: u64) {
  set_time_limit(120s)
  var rng = random.new(seed)
  for _ in 0..10 {
    var lengths = List<Length>(), rooms = List.filled(2 + rng.below(3), 0)
    for _ in 0..2 + rng.below(4) {
      whole = 3 + rng.below(18)
      metres = Metres.units(whole * 100)
      lengths.push(match rng.below(8) {
        0 => marked(metres, "a")
        1 => marked(metres, "b")
        else => unmarked(metres)
      })

      for _ in 0..whole { rooms[rng.below(1 + rng.below(rooms.size))] += 1 }
    }

    rooms[rng.below(rooms.size)] += rng.below(3)
    rng.shuffle(edit rooms)
    expect_same_as_full_search(lengths, rooms)
  }
}

const bolt_sizes: List<Metres> = [25, 30, 50, 50, 60]

// What an order is made of. The first three can't be cut.
type Goods = bolts | odd_sets | short_lengths | cuttable | mixed

fn Goods.draw(self, at: Size, edit rng: random.Rng) -> Length {
  match self {
    :bolts => marked(bolt_sizes[rng.below(bolt_sizes.size)], "set-{at}")
    :odd_sets => marked(Metres.units(2_000 + rng.below(5_000)), "set-{at}")
    :short_lengths => unmarked(Metres.units(300 + rng.below(700)))
    :cuttable => unmarked(Metres.units(1_000 + rng.below(1_000)))
    :mixed => if rng.below(3) == 0 {
      unmarked(Metres.units(1_000 + rng.below(5_000)))
    } else {
      Goods.all[rng.below(3)].draw(at, edit rng)
    }
  }
}

// Puts a length on any loom, or if it may be cut, perhaps on several. The loads are in centimetres.
fn deal(length: Length, edit loads: List<Int>, edit rng: random.Rng) {
  var left = Int(length.metres.units)
  while length.matching_set is none and left >= 1_000 and rng.below(2) == 0 {
    piece = 500 + rng.below(left - 999)
    loads[rng.below(loads.size)] += piece
    left -= piece
  }

  loads[rng.below(loads.size)] += left
}

// These orders are too large for a full search, so each is built from its answer: the lengths are
// dealt onto the looms, and each loom gets a tenth more room than it was dealt. No bounded search
// can fit every such order, so the seeds are fixed.
test "an order of any size is fitted if it can leave every loom some room to spare" {
  set_time_limit(120s)
  goods = each(Goods.all)
  (length_count, loom_count) = each((12, 8), (20, 10), (20, 20), (50, 50), (200, 100), (200, 500))
  for seed in 0..25 {
    var rng = random.new(seed), loads = List.filled(loom_count, 0)
    lengths = List.filled_by(length_count, at => goods.draw(at, edit rng))
    for length in lengths { deal(length, edit loads, edit rng) }

    rooms = loads.map(load => Metres.units(load + load / 10))
    expect divide(lengths, rooms) is some(division) and is_sound(division, lengths, rooms)
  }
}

// Whether the cuts make up each length, leave a marked one whole, and overfill no loom.
fn is_sound(division: [List<Cut>], lengths: [Length], rooms: [Metres]) -> Bool {
  var left = copy rooms
  for at, length in lengths {
    cuts = division[at]
    if cuts.sum(cut => cut.metres) != length.metres { return false }
    if cuts.size > 1 and (length.matching_set is not none or cuts.any(cut => cut.metres < 5)) {
      return false
    }

    for cut in cuts { left[cut.loom] -= cut.metres }
  }

  left.all(room => room >= 0)
}
