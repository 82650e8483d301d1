// Cloth, and which looms can weave it.

// Lengths are exact, to the centimetre.
pub type Metres = Decimal(2)

// No length is cut into a piece that's shorter than this. Claims write 5 on purpose, so that a slip
// here fails a proof.
pub const shortest_cut: Metres = 5

// Metres in one working day.
pub type Pace = Metres where it > 0

pub type Width = single | double
pub type Weave = plain | twill | herringbone | check | houndstooth | barleycorn

pub type Weaves = List<Weave> where 1 <= it.size <= Weave.all.size, "must have 1 to 6 weaves"

// A loom has one width, and its weaver can set it up for some of the weaves.
pub data Loom { width: Width, weaves: Weaves }

pub fn Loom.suits(self, width: Width, weave: Weave) -> Bool {
  @width == width and @weaves.has(weave)
}

pub type OrderedMetres = Metres where 0 < it <= 100_000

// There's only one way to spell a name, so that "Suit" and "suit " can't be taken for two sets.
pub type SetName = Text
  where 1 <= it.size <= 40 and it.bytes.all(byte => byte is 'a'..='z' | '0'..='9' | '-'),
    "must have 1 to 40 lower-case letters, digits or hyphens"

// One line of an order. The lengths that name the same set have to come from one loom.
pub data Length { metres: OrderedMetres, matching_set: SetName? = none }
