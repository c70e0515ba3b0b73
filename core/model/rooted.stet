// The distances of a tree whose nodes are listed in preorder. None of this is compiled.

import ../links { Place }

// `lengths` has the length of the link from each place up to its parent.
pub spec data Rooted { places: List<Place>, lengths: List<Int> }

pub spec fn Rooted.has(self, at: Int) -> Bool { 0 <= at < @places.size }

pub spec fn Rooted.node(self, at: Int) -> Int {
  if @has(at) { @places[at].node } else { 0 }
}

pub spec fn Rooted.parent(self, at: Int) -> Int {
  if @has(at) { @places[at].parent } else { 0 }
}

pub spec fn Rooted.end(self, at: Int) -> Int {
  if @has(at) { @places[at].end } else { 0 }
}

pub spec fn Rooted.length(self, at: Int) -> Int {
  if 0 <= at < @lengths.size { max(@lengths[at], 0) } else { 0 }
}

// Whether a place is at or below `top`.
pub spec fn Rooted.covers(self, top: Int, at: Int) -> Bool { top <= at < @end(top) }

// The later of two places is never above the other, so the way between them is through its parent.
pub spec fn Rooted.distance(self, a: Int, b: Int) -> Int {
  opaque

  decreases max(a, 0) + max(b, 0)
  claim result >= 0

  if a == b or not 0 <= @parent(max(a, b)) < max(a, b) { return 0 }
  if a < b { @distance(a, @parent(b)) + @length(b) } else { @distance(@parent(a), b) + @length(a) }
}

pub spec fn Rooted.depth(self, at: Int) -> Int { @distance(0, at) }

pub spec fn Rooted.place_of(self, node: Int) -> Int {
  opaque
  @places.find_where(place => place.node == node) else 0
}

pub spec fn Rooted.between_nodes(self, a: Int, b: Int) -> Int {
  @distance(@place_of(a), @place_of(b))
}

pub spec fn Rooted.lists_each_node(self) -> Bool {
  opaque
  (every at in 0..@places.size { @has(@node(at)) and @place_of(@node(at)) == at })
    and every node in 0..@places.size { @has(@place_of(node)) and @node(@place_of(node)) == node }
}

pub spec fn Rooted.spans_at_most(self, limit: Int) -> Bool {
  opaque
  every a in 0..@places.size {
    every b in 0..@places.size { @distance(a, b) <= limit }
  }
}

pub spec fn Rooted.is_preorder(self) -> Bool {
  opaque
  every at in 0..@places.size { is_nested(@places, at) }
}

// A place's subtree is inside its parent's, and is followed there by a sibling.
pub spec fn is_nested(places: [Place], at: Int) -> Bool {
  opaque
  place = places.get(at) else return false
  if place.end > places.size { return false }
  if at + 1 < place.end and places[at + 1].parent != at { return false }
  if at == 0 { return place.parent == 0 and place.end == places.size }

  place.parent < at < place.end <= places[place.parent].end <= places.size
    and (place.end == places[place.parent].end or places[place.end].parent == place.parent)
}

pub proof fn Rooted.nests(self, at: Int) {
  require @is_preorder(), @has(at)
  claim at < @end(at) <= @places.size and @covers(0, at)
  claim if at > 0 { @parent(at) < at and @end(at) <= @end(@parent(at)) } else { @parent(at) == 0 }
}

pub proof fn Rooted.has_next_child(self, at: Int) {
  require @is_preorder(), @has(at)
  claim at < @end(at) and (at + 1 == @end(at) or @parent(at + 1) == at)
  claim @end(at) == @end(@parent(at)) or @parent(@end(at)) == @parent(at)
}

// Follows a place's children from `child` on, to the one that `at` is under.
proof fn Rooted.is_under_a_child(self, child: Int, at: Int) {
  require @is_preorder(), 0 < child <= at < @end(@parent(child)), @has(at)
  decreases at - child
  claim @parent(child) <= @parent(at) and @end(at) <= @end(@parent(child))

  if child < at {
    @is_under_a_child(if at < @end(child) { child + 1 } else { @end(child) }, at)
  }
}

pub proof fn Rooted.covers_parent(self, top: Int, at: Int) {
  require @is_preorder(), @has(top), @has(at)
  claim if at != top and at > 0 { @covers(top, at) == @covers(top, @parent(at)) }
  claim if @covers(top, at) { @end(at) <= @end(top) }

  if top < at < @end(top) { @is_under_a_child(top + 1, at) }
  if top < @parent(at) < @end(top) { @is_under_a_child(top + 1, @parent(at)) }
}

pub proof fn Rooted.is_symmetric(self, a: Int, b: Int) {
  decreases max(a, 0) + max(b, 0)
  claim @distance(a, b) == @distance(b, a)
  claim if a == b { @distance(a, b) == 0 }

  if a != b and 0 <= @parent(max(a, b)) < max(a, b) { @is_symmetric(min(a, b), @parent(max(a, b))) }
}

// Going up a link leads away from the places below it, and toward all the others.
pub proof fn Rooted.crosses_link(self, from: Int, child: Int) {
  require @is_preorder(), @has(from), @has(child), child > 0
  decreases from
  claim @distance(from, @parent(child)) - @distance(from, child)
    == if @covers(child, from) { @length(child) } else { -@length(child) }

  if from >= child {
    @covers_parent(child, from)
    @crosses_link(@parent(from), child)
  }
}

// The way out of a subtree is through its top.
pub proof fn Rooted.leaves_by(self, top: Int, inside: Int, outside: Int) {
  require @is_preorder(), @has(top), @has(outside), @covers(top, inside)
  require outside == top or not @covers(top, outside)
  decreases inside
  claim @distance(outside, inside) == @distance(outside, top) + @depth(inside) - @depth(top)
  claim @depth(top) <= @depth(inside)

  if inside > top {
    @covers_parent(top, inside)
    @crosses_link(outside, inside)
    @leaves_by(top, @parent(inside), outside)
  }
}

pub proof fn Rooted.descends(self, top: Int, at: Int) {
  require @is_preorder(), @has(top), @covers(top, at)
  claim @distance(top, at) == @depth(at) - @depth(top) and @distance(at, top) == @distance(top, at)

  @leaves_by(top, at, top)
}

pub proof fn Rooted.has_no_shortcut(self, a: Int, via: Int, b: Int) {
  require @is_preorder(), @has(a), @has(via), @has(b)
  decreases a + via + b
  claim @distance(a, b) <= @distance(via, a) + @distance(via, b)

  if a == b or via == a or via == b { return }

  last = max(via, max(a, b))
  if last == a { @has_no_shortcut(@parent(a), via, b) }
  if last == via { @has_no_shortcut(a, @parent(via), b) }
  if last == b { @has_no_shortcut(a, via, @parent(b)) }
}

// Places and nodes are numbered alike, so `at` can be either.
pub proof fn Rooted.lists(self, at: Int) {
  require @lists_each_node(), @has(at)
  claim @has(@node(at)) and @place_of(@node(at)) == at
  claim @has(@place_of(at)) and @node(@place_of(at)) == at
}

pub proof fn Rooted.spans(self, a: Int, b: Int, limit: Int) {
  require @has(a), @has(b)
  claim if @spans_at_most(limit) { @distance(a, b) <= limit }
}

pub proof fn Rooted.spans_twice(self, height: Int, limit: Int) {
  require @is_preorder(), 2 * height <= limit, every at in 0..@places.size { @depth(at) <= height }
  claim @spans_at_most(limit)

  prove every a in 0..@places.size {
    every b in 0..@places.size { @distance(a, b) <= limit }
  } by {
    @has_no_shortcut(a, 0, b)
  }
}

// The first place on the way from a center to `at`, which stands for the branch that `at` is in.
pub spec fn Rooted.way(self, center: Int, at: Int) -> Int {
  opaque

  decreases max(at, 0)

  if not @covers(center, at) { return @parent(center) }
  if max(center, 0) < @parent(at) < at { @way(center, @parent(at)) } else { at }
}

pub proof fn Rooted.finds_way(self, center: Int, at: Int) {
  spec way = @way(center, at)

  require @is_preorder(), @has(center), @has(at)
  decreases at

  claim @has(way) and (way == center) == (at == center)
  claim if center < at < @end(center) {
    @parent(way) == center and @covers(way, at) and way > center
  }

  claim if not @covers(center, at) { way == @parent(center) and way < center }

  @covers_parent(center, at)
  if center < @parent(at) and at < @end(center) {
    @finds_way(center, @parent(at))
    @covers_parent(way, at)
  }
}

pub proof fn Rooted.goes_down(self, child: Int, at: Int) {
  require @is_preorder(), @has(child), child > 0, @has(at)
  claim (@way(@parent(child), at) == child) == @covers(child, at)

  @finds_way(@parent(child), at)
  @covers_parent(child, @way(@parent(child), at))
  @covers_parent(@way(@parent(child), at), child)
}

pub proof fn Rooted.keeps_way(self, center: Int, at: Int) {
  spec way = @way(center, at)

  require @is_preorder(), @has(center), @has(at)

  claim @way(center, way) == way
  claim if at != center and @parent(at) != center { @way(center, @parent(at)) == way }

  @covers_parent(center, at)
}

pub proof fn Rooted.follows_way(self, center: Int, at: Int) {
  spec way = @way(center, at)

  require @is_preorder(), @has(center), @has(at)

  claim @distance(center, at) == @distance(center, way) + @distance(way, at)
  claim @distance(center, way) == (@depth(way) - @depth(center)).abs()

  @finds_way(center, at)
  @is_symmetric(center, at)
  @is_symmetric(way, at)
  if at != center { @crosses_link(at, max(center, way)) }
}

// The way between two branches is through their center.
pub proof fn Rooted.passes_center(self, center: Int, a: Int, b: Int) {
  require @is_preorder(), @has(center), @has(a), @has(b), @way(center, a) != @way(center, b)
  claim @distance(a, b) == @distance(center, a) + @distance(center, b)

  (inside, outside) = if @way(center, a) > @way(center, b) { (a, b) } else { (b, a) }
  @finds_way(center, inside)
  @finds_way(center, outside)
  @is_symmetric(a, b)
  @is_symmetric(center, outside)
  @descends(center, inside)
  if inside != center {
    child = @way(center, inside)
    @goes_down(child, outside)
    @leaves_by(child, inside, outside)
    @crosses_link(outside, child)
  }
}

pub spec fn Rooted.has_no_zero_length(self) -> Bool {
  every at in 1..@places.size { @length(at) > 0 }
}
