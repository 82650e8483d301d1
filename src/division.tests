import ./samples { marked, unmarked }

// Shows each length's cuts, as metres@loom.
fn divided(lengths: [Length], rooms: [Metres]) -> Text {
  division = divide(lengths, rooms) else return "no fit"
  division
    .map(
      cuts => cuts.map(cut => "{cut.metres.text().without_trailing_zeros()}@{cut.loom}").join("+")
    )
    .join(" ")
}

expect divided([unmarked(50)], [60, 60]) == "50@0"
expect divided([unmarked(50.25)], [30, 0, 60]) == "30@0+20.25@2"
expect divided([unmarked(50)], [30, 19.99]) == "no fit"
expect divided([unmarked(50)], []) == "no fit"

test "a length isn't cut into scraps" {
  expect divided([unmarked(31)], [30, 30]) == "26@0+5@1"
  expect divided([unmarked(20)], [4, 30]) == "20@1"
  expect divided([unmarked(6), unmarked(8)], [8, 6]) == "6@1 8@0"
}

test "a matching set goes whole to a loom that has room for it" {
  suit = [marked(20, "suit"), unmarked(30), marked(15, "suit")]
  expect divided(suit, [30, 35]) == "20@1 30@0 15@1"
  expect divided(suit, [34, 34]) == "no fit"
}

test "the search backs up when the first fit is a dead end" {
  sets = [marked(30, "a"), marked(30, "b"), marked(20, "c"), marked(20, "d"), marked(20, "e")]
  expect divided(sets, [70, 50]) == "30@0 30@1 20@0 20@0 20@1"
}

test "a hopeless search ends" {
  sets = List.filled_by(41, at => marked(Metres.units(3_400 + at), "set-{at}"))
  expect divided(sets, List.filled_by(20, at => Metres.units(10_000 + at))) == "no fit"
}

type Small = Int where 1 <= it <= 9

// Tries each of the 243 ways to put five sets on three looms.
fn can_pack(sizes: [Small; 5], rooms: [Int]) -> Bool {
  for way in 0..243 {
    var loads = [0; 3]
    for at, size in sizes { loads[way / 3.pow(at) % 3] += size }
    if [0, 1, 2].all(loom => loads[loom] <= rooms[loom]) { return true }
  }

  false
}

test "a few sets are fitted whenever they can be" (sizes: [Small; 5], halves: [Small; 3]) {
  sets = List.filled_by(5, at => marked(Metres.units(sizes[at] * 100), "set-{at}"))
  rooms = halves.map(half => half * 2)
  expect (divide(sets, rooms.map(room => Metres.units(room * 100))) is not none)
    == can_pack(sizes, rooms)
}

type Line { metres: Amount, set: Label? }
type Amount = Metres where 0 < it <= 40
type Label = a | b
type Room = Metres where 0 <= it <= 90

test "no loom is overfilled, and ample room is never refused" (lines: [Line; 4], rooms: [Room; 5]) {
  lengths = lines.map(line => {
    if line.set is some(label) { marked(line.metres, label.name) } else { unmarked(line.metres) }
  })

  expect divide(lengths, rooms.map(room => Metres.units(room.units)) + [170]) is not none
  division = divide(lengths, rooms.map(room => Metres.units(room.units))) else return
  for loom, room in rooms {
    expect division.sum(cuts => cuts.filter(cut => cut.loom == loom).sum(cut => cut.metres)) <= room
  }
}
