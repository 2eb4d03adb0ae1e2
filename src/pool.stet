// Keeps track of which of one survey's strays are still free to be part of a move.
//
// Twins have one likeness, so they share as much as each other with every item. They're in the
// order of their sizes, and then of their paths. Only the first twin that's free can be taken next,
// so a thousand copies of a folder cost no more to match than one.
import ./sharing { Likeness }
import ./strays { Node }

pub type Pool {
  nodes: [Node],
  is_free: List<Bool>,
  next_twins: List<u32?>,  // It may skip those that aren't free.
  pub readonly first_twins: Map<Likeness, u32>,
}

// A node with no likeness can't match anything.
pub fn Pool.new(nodes: [Node], likeness_of: fn(u32) -> Likeness?) -> Pool {
  var matchable = List<(u32, Likeness)>()
  for node in 0..nodes.size {
    if likeness_of(u32(node)) is some(likeness) { matchable.push((u32(node), likeness)) }
  }

  // This orders twins by size, and leaves most other nodes in their order, which is quicker to
  // visit.
  matchable.sort_by(((node, likeness)) => nodes[node].size - likeness.sharable())
  var next_twins: List<u32?> = List.filled(nodes.size, none), first_twins = Map<Likeness, u32>()
  for (node, likeness) in reverse matchable { next_twins[node] = first_twins.put(likeness, node) }

  Pool { nodes, is_free: List.filled(nodes.size, true), next_twins, first_twins }
}

// Returns the node if it's free, or else the first of its later twins that is.
pub fn Pool.first_free(edit self, node: u32) -> u32? {
  if @is_free[node] { return node }
  var at = node
  while not @is_free[at] and @next_twins[at] is some(next) { at = next }
  found: u32? = if @is_free[at] { at } else { none }

  var passed = node
  while passed != at and replace(edit @next_twins[passed], found) is some(next) { passed = next }
  found
}

// After this, nothing is free that is the node, holds it or lies inside it.
pub fn Pool.use_up(edit self, node: u32) {
  @is_free[node..@nodes[node].end].fill(false)
  var above = @nodes[node].parent
  while replace(edit @is_free[above], false) { above = @nodes[above].parent }
}
