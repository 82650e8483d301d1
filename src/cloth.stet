// Cloth, and which looms can weave it.

// Lengths are exact, to the centimetre.
pub type Metres = Decimal(2)

// Metres in one working day.
pub type Pace = Metres where it > 0

pub type Width = single | double
pub type Weave = plain | twill | herringbone | check | houndstooth | barleycorn

pub type Weaves = List<Weave> where 1 <= it.size <= Weave.all.size, "must have 1 to 6 weaves"

// A loom has one width, and its weaver can set it up for some of the weaves.
pub data Loom { width: Width, weaves: Weaves }

pub fn Loom.suits(self, width: Width, weave: Weave) -> Bool {
  @width == width and @weaves.has(weave)
}
