// The eight colors. A picture can hold no others, so every shade between them is a dither.

pub table Ink | letter: u8 | red: u8 | green: u8 | blue: u8 {
  night       | 'k'        | 0x1c    | 0x1a      | 0x33
  slate       | 's'        | 0x3f    | 0x4c      | 0x82
  sky         | 'b'        | 0x6c    | 0x9f      | 0xc9
  wool        | 'w'        | 0xf8    | 0xf0      | 0xdc
  maize       | 'y'        | 0xe8    | 0xae      | 0x55
  berry       | 'r'        | 0xc9    | 0x4f      | 0x4a
  earth       | 'e'        | 0x7c    | 0x50      | 0x43
  moss        | 'g'        | 0x5e    | 0x8c      | 0x56
}

pub fn for_letter(letter: u8) -> Ink? { Ink.all.first_where(ink => ink.letter == letter) }

const bayer_matrix = [0, 8, 2, 10, 12, 4, 14, 6, 3, 11, 1, 9, 15, 7, 13, 5]

fn cell(x: Int, y: Int) -> Int { (y & 3) * 4 + (x & 3) }

// Picks an even scatter of `sixteenths` pixels out of every sixteen.
pub fn dither(x: Int, y: Int, sixteenths: Int) -> Bool { bayer_matrix[cell(x, y)] < sixteenths }

// Returns a number below `limit` that looks random, but is always the same for the same point.
pub fn speckle(x: Int, y: Int, limit: Int) -> Int {
  mixed = (u32.wrap(x) *% 374_761_393) +% (u32.wrap(y) *% 668_265_263)
  stirred = (mixed ^ (mixed >> 13)) *% 1_274_126_177
  Int(stirred >> 12) % limit
}

// A recoloring, such as dusk or frost. It gives each ink a new one for each cell of the dither.
pub type Wash { inks: List<Ink> }

// `letters` has the new color for each ink, in the table's order.
pub fn Wash.new(letters: Str) -> Wash {
  require letters.size == 8

  Wash { inks: List.filled_by(128, i => for_letter(letters[i / 16]) else panic("no such ink")) }
}

pub const unwashed = Wash("ksbwyreg")

pub fn Wash.at(self, ink: Ink, x: Int, y: Int) -> Ink { @inks[Int(ink) * 16 + cell(x, y)] }

pub fn Wash.toward(self, other: Wash, sixteenths: Int) -> Wash {
  Wash {
    inks: List.filled_by(128, i => if bayer_matrix[i % 16] < sixteenths {
      other.inks[i]
    } else {
      @inks[i]
    }),
  }
}

pub fn Wash.then(self, other: Wash) -> Wash {
  Wash { inks: List.filled_by(128, i => other.inks[Int(@inks[i]) * 16 + i % 16]) }
}
