// What the proofs know of an index, whichever width it has.
part of widths

pub spec fn AnyIndex.atlas(self) -> Atlas {
  match self {
    :narrow(inner) => inner.layout.atlas
    :wide(inner) => inner.layout.atlas
  }
}

pub spec fn AnyIndex.has_layout_of(self, other: AnyIndex) -> Bool {
  match self {
    :narrow(inner) => other is :narrow(same) and identical(inner.layout, same.layout)
    :wide(inner) => other is :wide(same) and identical(inner.layout, same.layout)
  }
}

pub spec fn AnyIndex.is_valid(self) -> Bool {
  match self {
    :narrow(inner) => inner.is_valid()
    :wide(inner) => inner.is_valid()
  }
}

// The marks that the questions see.
pub spec fn AnyIndex.current(self) -> Marks {
  claim result.atlas == @atlas()

  match self {
    :narrow(inner) => inner.current()
    :wide(inner) => inner.current()
  }
}

pub spec fn AnyIndex.has_mark_at(self, node: Int) -> Bool {
  @current().has(@atlas().position_of_node(node))
}

// Nothing calls this, but it has to stay. Without a caller of `list` that isn't generic, proving a
// program that makes no lists tries the search for any Word at all, and fails. To see that, run
// `stet prove demo/main.stet`.
pub fn AnyIndex.anchor_list_proofs(self, node: Int, sign: Sign, bound: Int) {
  proved require @is_valid() and @atlas().tree.has(node)

  _ = @list(node, sign, Int.max_value(), bound, _ => true)
}
