// Finds the nearest and the farthest marked node of a fixed, weighted tree, and counts the marks
// within a distance, as marks come and go.

pub module

import ./core/links

pub type Link = links.Link
pub type InvalidTree = links.InvalidTree
