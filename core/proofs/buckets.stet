// What each stage of a counting sort has done, and why the next keeps that true.
part of buckets

// Whether a distance belongs in the last bucket, before they're settled.
pub spec fn Buckets.ends_with(self, distance: Int) -> Bool {
  bucket_of(distance - @least, @shift) == @bounds.size - 1
}

pub spec fn Buckets.sorting(self) -> Sorting {
  Sorting { items: @items, least: @least, shift: @shift }
}

pub spec fn Buckets.has_counted(self, done: Int) -> Bool {
  opaque
  @bounds.size > 0
    and @sorting().fits(@items.size, @bounds.size)
    and every key, bound in @bounds { bound == @sorting().bucket_among(done, key).size }
}

// Each bucket is filled from its end.
pub spec fn Buckets.has_placed(self, done: Int) -> Bool {
  opaque

  claim if result {
    @bounds.size > 1 and @sorting().fits(@items.size, @bounds.size - 1)
  }

  @bounds.size > 1
    and @sorting().fits(@items.size, @bounds.size - 1)
    and every key, bound in @bounds {
      bound == @sorting().start(key + 1) - @sorting().bucket_among(done, key).size
    }
}

pub spec fn Buckets.has_tokens<W: Word>(self, tokens: [W], format: Packing<W>, done: Int) -> Bool {
  opaque

  claim result or done != 0

  every key, bound in @bounds {
    format.lists(tokens, bound, @sorting().bucket_among(done, key), @least, @shift)
  }
}

// No question reads the tokens of buckets that have one distance each.
pub spec fn Buckets.has_sorted<W: Word>(self, tokens: [W], format: Packing<W>) -> Bool {
  @has_placed(@items.size) and (@shift == 0 or @has_tokens(tokens, format, @items.size))
}

pub proof fn Buckets.has_bounds(self, key: Int) {
  spec sorted = @sorting()

  require @has_placed(@items.size), 0 <= key < @bounds.size

  claim @bounds[key] == sorted.start(key) and sorted.start(key + 1) <= @items.size

  sorted.ends_with_items(@bounds.size - 1)
}

proof fn Buckets.has_small_pairs(self) {
  require @has_counted(@items.size)
  claim every key, bound in @bounds {
    bound + (@bounds.get(key + 1) else 0) <= u32.max_value()
  } by {
    @sorting().ends_with_items(@bounds.size)
  }
}

proof fn Buckets.has_room(self, done: Int) {
  spec key = @sorting().key(@items[done])

  require @has_placed(done), 0 <= done < @items.size

  claim 0 <= key < @bounds.size and 0 < @bounds[key] <= @items.size

  @sorting().fills_up(done + 1, key)
  @sorting().ends_with_items(@bounds.size - 1)
}

proof fn Buckets.joins(self, finer: Buckets) {
  require finer.has_counted(@items.size),
    @items == finer.items,
    @least == finer.least,
    @shift == finer.shift + 1
  require @bounds.size == finer.bounds.size.ceil_div(2)
  require every key, bound in @bounds {
    bound == finer.bounds[2 * key] + (finer.bounds.get(2 * key + 1) else 0)
  }

  claim @has_counted(@items.size)

  finer.sorting().ends_with_items(finer.bounds.size)
  prove every item in @items { 0 <= @sorting().key(item) < @bounds.size } by {
    halves_bucket(item.distance - @least, finer.shift)
  }

  prove every key, bound in @bounds { bound == @sorting().bucket(key).size } by {
    finer.sorting().joins_pair(@items.size, key)
  }
}

proof fn Buckets.places<W: Word>(
  self,
  before: Buckets,
  tokens: [W],
  earlier: [W],
  format: Packing<W>,
  done: Int,
  key: Int,
) {
  spec sorted = @sorting()

  require sorted == before.sorting(),
    before.has_placed(done),
    before.has_tokens(earlier, format, done)
  require 0 <= done < @items.size,
    key == sorted.key(@items[done]),
    0 <= key < @bounds.size,
    @bounds.size == before.bounds.size
  require every at, bound in @bounds { bound == before.bounds[at] - Int(at == key) }
  require tokens.size == earlier.size,
    every at, token in tokens { at == @bounds[key] or identical(token, earlier[at]) }
  require @bounds[key] < tokens.size,
    format.is_token(
      tokens[@bounds[key]].int(),
      @items[done].distance - @least,
      @shift,
      @items[done].position,
    )

  claim @has_placed(done + 1) and @has_tokens(tokens, format, done + 1)

  unfold before.has_placed(done)
  prove @has_placed(done + 1) by { unfold @has_placed(done + 1) }
  unfold before.has_tokens(earlier, format, done)
  prove every at, bound in @bounds {
    format.lists(tokens, bound, sorted.bucket_among(done + 1, at), @least, @shift)
  } by {
    sorted.fills_up(done + 1, key)
    if at != key { sorted.starts_in_order(min(at, key) + 1, max(at, key)) }
    unfold format.lists(tokens, bound, sorted.bucket_among(done + 1, at), @least, @shift)
  }

  unfold @has_tokens(tokens, format, done + 1)
}
