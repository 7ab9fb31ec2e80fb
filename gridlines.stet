// Chooses ranges for several value axes on one plot together, so that their round ticks land on
// common gridlines and their zeros line up.

pub module

import ./number

// An exact decimal.
pub type Number = number.Number
