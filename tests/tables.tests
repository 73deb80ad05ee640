// New tables, for the tests of a search and its parts.

import /src/bounds { Bounds }
import /src/search { Tables }
import /src/tree { Tree }

pub fn blank_tables(tree: Tree) -> Tables {
  size = tree.parents.size
  Tables { ranges: List.filled(size, []), weights: List.filled(size, []) }
}

pub fn open_bounds(tree: Tree) -> Bounds { Bounds(tree, blank_tables(tree).ranges) }
