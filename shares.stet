// Distributes a whole through a tree of successors when some of them can't receive.

pub module

import ./fraction
import ./tree

pub type Fraction = fraction.Fraction
pub type Tree = tree.Tree
pub type TreeError = tree.TreeError
