// The requests that each supervisor has in hand for one client, up to that client's limit.

import ./peaks { Peak }

// How many of a client's requests its supervisor may have in hand at once.
pub type WorkLimit = Int where it >= 1

pub type Hand<Id: Key + Copy + Owned> {
  pub readonly limit: WorkLimit,
  pub readonly ids: Set<Id> = Set(),
  peak: Peak = Peak.new(),
}
  claim @ids.size <= @limit

pub fn Hand.new(limit: WorkLimit) -> Hand<Id> {
  claim result.limit == limit and result.ids.is_empty()

  Hand { limit }
}

pub fn Hand.is_full(self) -> Bool { @ids.size == @limit }

pub fn Hand.add(edit self, id: Id) {
  proved require not @is_full()
  claim @limit == old @limit
  claim every other: Id { @ids.has(other) == (other == id or (old @ids).has(other)) }

  @ids.add(id)
  @peak.raise_to(@ids.size)
}

// Returns whether the request was in hand.
pub fn Hand.remove(edit self, id: Id) -> Bool {
  claim result == (old @ids).has(id) and @limit == old @limit
  claim if result { not @is_full() } else { identical(self, old self) }
  claim every other: Id { @ids.has(other) == (other != id and (old @ids).has(other)) }

  if not @ids.swap_remove(id) { return false }
  if @peak.needs_shrinking(@ids.size) { @ids.shrink_to_fit() }
  true
}

// A client's hands: one for the supervisor that it has now, and one for each that it has left with
// requests in hand. Those count again if it returns, or that supervisor could pass the limit.
pub type Hands<Holder: Key + Copy + Owned, Id: Key + Copy + Owned> {
  pub readonly holder: Holder,
  pub readonly present: Hand<Id>,
  former: Map<Holder, Hand<Id>> = Map(),
  former_peak: Peak = Peak.new(),

  // The size of `former` after it was last swept.
  swept_size: Size = 0,
}
  claim not @former.has(@holder)
  claim every holder: Holder {
    if @former.get(holder) is some(hand) { hand.limit == @present.limit }
  }

pub fn Hands.new(holder: Holder, limit: WorkLimit) -> Hands<Holder, Id> {
  claim result.holder == holder and result.present.limit == limit and not result.is_full()
  claim every other: Holder {
    every id: Id { not result.has(other, id) }
  }

  Hands { holder, present: Hand.new(limit) }
}

pub fn Hands.is_full(self) -> Bool { @present.is_full() }

// Notes that the present holder has received a request.
pub fn Hands.add(edit self, id: Id) {
  proved require not @is_full()
  claim @holder == old @holder and @present.limit == old @present.limit
  claim every holder: Holder {
    every other: Id {
      @has(holder, other) == ((old self).has(holder, other) or (holder == @holder and other == id))
    }
  }

  @present.add(id)
}

// Frees a request, if this holder has it in hand.
pub fn Hands.remove(edit self, holder: Holder, id: Id) {
  claim @holder == old @holder and @present.limit == old @present.limit
  claim if @is_full() { (old self).is_full() }
  claim (old self).has(holder, id) or identical(self, old self)
  claim every other_holder: Holder {
    every other: Id {
      @has(other_holder, other)
        == ((old self).has(other_holder, other) and not (other_holder == holder and other == id))
    }
  }

  if holder == @holder {
    _ = @present.remove(id)
  } else if @former.get(holder) is some(found) and found.ids.has(id) {
    edit hand = @former[holder]
    _ = hand.remove(id)
    if hand.ids.is_empty() { @former.swap_remove(holder) }
    if @former_peak.needs_shrinking(@former.size) { @former.shrink_to_fit() }
  }
}

// Makes another holder the present one. The hands of those that aren't alive may be forgotten.
pub fn Hands.move_to(edit self, holder: Holder, is_alive: pure fn(Holder) -> Bool) {
  proved require holder != @holder
  claim @holder == holder and @present.limit == old @present.limit
  claim every other: Holder {
    every id: Id {
      @has(other, id) == (old self).has(other, id) or not (is_alive(other) or @has(other, id))
    }
  }

  next = @former.swap_remove(holder) else Hand<Id>.new(@present.limit)
  left = replace(edit @present, next)
  if not left.ids.is_empty() { @former[@holder] = left }
  @former_peak.raise_to(@former.size)
  @holder = holder

  // Otherwise each crash would leave a hand behind for good. Waiting until their number has doubled
  // keeps a move's average time constant.
  if @former.size > 2 * @swept_size {
    @former.retain((other, _) => is_alive(other))
    @swept_size = @former.size
  }

  if @former_peak.needs_shrinking(@former.size) { @former.shrink_to_fit() }
}

// The claims are written in terms of this definition, which is never compiled.
pub spec fn Hands.has(self, holder: Holder, id: Id) -> Bool {
  if holder == @holder {
    @present.ids.has(id)
  } else {
    @former.get(holder) is some(hand) and hand.ids.has(id)
  }
}
