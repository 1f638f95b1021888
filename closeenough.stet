// A processor with exact and approximate arithmetic, and a search for the energy that a program
// can save on it while its pictures stay close enough.

pub module

import ./src/arithmetic

pub type Level = arithmetic.Level
pub type Unit = arithmetic.Unit
