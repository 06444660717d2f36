// Distributes a whole through a tree of successors when some of them can't receive.

pub module

import ./fraction

pub type Fraction = fraction.Fraction
