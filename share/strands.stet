// Where a fiber sits in a closure.

// The color code has twelve colors, so a cable has up to twelve tubes, with a tray for each.
pub type TrayNumber = Int where 1 <= it <= 12, "Choose a number from 1 to 12."
pub type FiberNumber = Int where 1 <= it <= 12

pub const fibers_per_tray = 12

pub data Strand { tray: TrayNumber, fiber: FiberNumber }

pub Strand is Ordered

// The colors of TIA-598, in their order. A tray's tube has the color of its number too.
pub table Jacket | color: Literal {
  blue           | "#3d8bff"
  orange         | "#ff8f2b"
  green          | "#2fd160"
  brown          | "#b5743c"
  slate          | "#8e9bad"
  white          | "#f4f6f8"
  red            | "#ff4545"
  black          | "#050607"
  yellow         | "#ffe234"
  violet         | "#a770ff"
  rose           | "#ff93c6"
  aqua           | "#35e5e5"
}

pub fn jacket(number: FiberNumber) -> Jacket { Jacket.all[number - 1] }

pub fn Strand.label(self) -> Text { "tray {@tray} {jacket(@fiber).name}" }

pub fn strands_of(tray: TrayNumber) -> List<Strand> {
  var all = List<Strand>()
  for fiber in 1..=fibers_per_tray { all.push(Strand { tray, fiber }) }
  all
}

expect Strand { tray: 2, fiber: 1 }.label() == "tray 2 blue"
expect Strand { tray: 1, fiber: 12 }.label() == "tray 1 aqua"
