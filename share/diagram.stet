// What the page needs to draw a closure's trays.
import ./strands { Strand, TrayNumber }

// How a strand is drawn.
pub type Light =
  | spare    // It carries nothing, or nothing that this person may know of.
  | live     // It carries a circuit, and is left alone.
  | warned   // The same, in a tray that's opened.
  | marked   // It has been chosen in a form that hasn't been sent.
  | waiting  // It's to be cut, and its owner hasn't answered.
  | declined
  | lit  // It's to be cut, and its owner has consented or it has none.

// `circuit` and `owner` are empty for a spare strand.
pub data Fiber { strand: Strand, light: Light, circuit: Text = "", owner: Text = "" }

pub data Tray { key number: TrayNumber, fibers: List<Fiber> }
