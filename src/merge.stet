// Merges two trees a run at a time. A run is all the nodes of one tree that come before the other
// tree's next key. It's split off the front of its tree, and joined to the end of the result.
//
// Doing that from the roots would cost O(log n) for even the shortest run. So the left edge of each
// input and the right edge of the result are kept open, as stacks of pieces, and a run of r nodes
// costs O(1 + log r), amortized. In all, k runs cost O(k + k log(n / k)).

part of forest

pub data MergeReport {
  // How many runs of entries were moved. Each took at most one split and one join.
  runs: Size = 0,
  // How many keys were in both maps.
  collisions: Size = 0,
}

// A tree of one node, and a tree of the nodes that directly follow it.
type Piece { first: NodeId, rest: NodeId = nil }

// Merges two trees. If both have a key, `settle` is given it and its two nodes, ours first. It
// returns the one to keep, and the other is left in no tree.
pub fn Forest.merge(
  edit self,
  our_tree: NodeId,
  their_tree: NodeId,
  settle: fn(Int, NodeId, NodeId) -> NodeId,
) -> (NodeId, MergeReport) {
  // An input has its lowest keys on top, and the output its highest.
  var ours = List<Piece>(), theirs = List<Piece>(), output = List<Piece>()
  @open(edit ours, our_tree)
  @open(edit theirs, their_tree)

  var report = MergeReport {}
  while @next_key(ours) is some(our_key) and @next_key(theirs) is some(their_key) {
    if our_key < their_key {
      @move_run(edit ours, their_key, edit output)
      report.runs += 1
    } else if their_key < our_key {
      @move_run(edit theirs, our_key, edit output)
      report.runs += 1
    } else {
      kept = settle(our_key, @take_next(edit ours), @take_next(edit theirs))
      @append(edit output, Piece { first: kept })
      report.collisions += 1
    }
  }

  last_run = if ours.is_empty() { theirs } else { ours }
  for piece in reverse last_run { @append(edit output, piece) }
  if not last_run.is_empty() { report.runs += 1 }
  (@close(edit output), report)
}

// Takes a tree apart along its left edge, and puts the pieces at the front of an input.
fn Forest.open(edit self, edit input: List<Piece>, tree: NodeId) {
  var node = tree
  while node != nil {
    input.push(Piece { first: node, rest: @detach(node, :right) })
    node = @detach(node, :left)
  }
}

fn Forest.next_key(self, input: [Piece]) -> Int? { @nodes[try input.last()?.first].offset }

fn Forest.take_next(edit self, edit input: List<Piece>) -> NodeId {
  piece = input.remove(input.size - 1)
  @open(edit input, piece.rest)
  piece.first
}

// Moves the nodes whose keys are below `limit`. Only the last of their pieces has to be cut.
fn Forest.move_run(edit self, edit input: List<Piece>, limit: Int, edit output: List<Piece>) {
  var piece = input.remove(input.size - 1)
  while @next_key(input) is some(key) and key < limit {
    @append(edit output, piece)
    piece = input.remove(input.size - 1)
  }

  // Follow the search path for the limit. The subtrees on either side of it stay whole.
  var first = piece.first, node = piece.rest
  while node != nil {
    left = @detach(node, :left)
    right = @detach(node, :right)
    if @nodes[node].offset < limit {
      @append(edit output, Piece { first, rest: left })
      first = node
      node = right
    } else {
      input.push(Piece { first: node, rest: right })
      node = left
    }
  }

  @append(edit output, Piece { first })
}

// Adds a piece to the end of the output. Joining trees of like weight is cheap, so pieces carry as
// the digits of a binary counter do, and each stays at least twice as heavy as the next.
fn Forest.append(edit self, edit output: List<Piece>, piece: Piece) {
  // Gather the lighter pieces first, or each would walk the whole edge of a heavy new one.
  while output.size >= 2 and @weight_from_top(output, 1) <= @weight(piece.rest) {
    @join_top_two(edit output)
  }

  output.push(piece)
  while output.size >= 2 and @weight_from_top(output, 1) < 2 * @weight_from_top(output, 0) {
    @join_top_two(edit output)
  }
}

fn Forest.weight_from_top(self, output: [Piece], depth: Size) -> Size {
  @weight(output[output.size - 1 - depth].rest)
}

fn Forest.join_top_two(edit self, edit output: List<Piece>) {
  later = output.remove(output.size - 1)
  edit earlier = output[output.size - 1]
  earlier.rest = @join(earlier.rest, later.first, later.rest)
}

// Joins all of the output into one tree.
fn Forest.close(edit self, edit output: List<Piece>) -> NodeId {
  while output.size >= 2 { @join_top_two(edit output) }
  whole = output.pop() else return nil
  @join(nil, whole.first, whole.rest)
}
