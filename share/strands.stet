// Where a fiber sits in a closure.

// The color code has twelve colors, so a cable has up to twelve tubes, with a tray for each.
pub type TrayNumber = Int where 1 <= it <= 12, "Choose a number from 1 to 12."
