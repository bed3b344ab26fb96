// A map over hierarchical paths, in which a path inherits the nearest value from above.

pub module

import ./paths

pub type TreePath = paths.TreePath
pub type InvalidName = paths.InvalidName
