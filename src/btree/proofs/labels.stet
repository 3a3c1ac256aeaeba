// The changes to entries' keys and owners. Only the chart has those, so none of them touches a
// node.

part of nodes

// Whether no node has changed, nor any entry's slot, cell or value.
pub spec fn Nodes.differs_only_in_chart(self, before: Nodes<V, width, fanout>) -> Bool {
  identical(self, Nodes { ..before, marks: @marks, labels: @labels })
}

pub spec fn Nodes.differs_only_in_slots(self, before: Nodes<V, width, fanout>) -> Bool {
  identical(self, Nodes { ..before, slots: @slots })
}

pub spec fn Mark.shifted(self, owner: u32, delta: Int) -> Mark {
  if @role != :free and @owner == owner {
    Mark { ..self, first: @first + delta, last: @last + delta }
  } else {
    self
  }
}

// Notes that all of an owner's keys have moved.
pub fn Nodes.note_shift(edit self, owner: u32, delta: Int) {
  spec is_valid = (old self).is_settled() and every node: Node {
    mark = (old self).mark(node)
    if mark.role != :free and mark.owner == owner {
      Int.min_value() <= mark.first + delta and mark.last + delta <= Int.max_value()
    }
  }

  claim @differs_only_in_chart(old self)
  claim every node: Node { @mark(node) == (old self).mark(node).shifted(owner, delta) }
  claim if is_valid {
    @is_settled() and every entry: EntryId {
      (was, label) = ((old self).label(entry), @label(entry))
      if @is_placed(entry) {
        label.owner == was.owner
          and label.key == was.key + if was.owner == owner { delta } else { 0 }
      }
    }
  }

  proof if is_valid { @entries_are_in_leaves() }
  @marks = proof_only(@marks.changed((_, mark) => mark.shifted(owner, delta)))
  @labels = proof_only(
    @labels.changed(label => if label.owner == owner {
      Label { ..label, key: label.key +% delta }
    } else {
      label
    })
  )
}

// What goes from one owner to another: all that it has from a key on.
pub data Transfer { from: u32, to: u32, key: Int }

pub spec fn Transfer.of_mark(self, mark: Mark) -> Mark {
  if mark.role == :free { return mark }
  is_guest = mark.owner == @from and mark.first >= @key
  Mark { ..mark, owner: if is_guest { @to } else { mark.owner }, is_guest }
}

pub spec fn Transfer.of_label(self, label: Label) -> Label {
  is_guest = label.owner == @from and label.key >= @key
  Label { ..label, owner: if is_guest { @to } else { label.owner }, is_guest }
}

// Notes that whole trees have changed hands.
pub fn Nodes.note_transfer(edit self, transfer: ProofOnly<Transfer>) {
  spec is_valid = (old self).is_sound() and (old self).has_no_open_nodes() and every node: Node {
    mark = (old self).mark(node)
    if mark.is_loose() and mark.owner == transfer.from {
      mark.last < transfer.key or mark.first >= transfer.key
    }
  }

  claim @differs_only_in_chart(old self)
  claim every node: Node { @mark(node) == transfer.of_mark((old self).mark(node)) }
  claim every entry: EntryId { @label(entry) == transfer.of_label((old self).label(entry)) }
  claim if is_valid { @is_sound() }

  proof if is_valid {
    @all_are_under_tops()
    @entries_are_in_leaves()
    prove every node: Node {
      mark = @mark(node)
      if mark.role != :free and mark.owner == transfer.from {
        mark.last < transfer.key or mark.first >= transfer.key
      }
    }
  }

  @marks = proof_only(@marks.changed((_, mark) => transfer.of_mark(mark)))
  @labels = proof_only(@labels.changed(label => transfer.of_label(label)))
}
