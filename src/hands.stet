// The requests that each supervisor has in hand for one client, up to that client's limit.

import ./shrinking { Shrinking }

// How many of a client's requests its supervisor may have in hand at once.
pub type WorkLimit = Int where it >= 1

pub type Hand<Id: Key + Copy + Owned> {
  pub readonly limit: WorkLimit,
  pub readonly ids: Shrinking<Set<Id>> = Shrinking.new(Set()),
}
  claim @ids.items.size <= @limit

pub fn Hand.new(limit: WorkLimit) -> Hand<Id> {
  claim result.limit == limit and result.is_empty()

  Hand { limit }
}

pub fn Hand.is_empty(self) -> Bool { @ids.items.is_empty() }

pub fn Hand.is_full(self) -> Bool { @ids.items.size == @limit }

pub fn Hand.add(edit self, id: Id) {
  proved require not @is_full()
  claim @limit == old @limit
  claim every other: Id { @has(other) == (other == id or (old self).has(other)) }

  @ids.change(ids => { ids.add(id) })
}

// Frees a request, if it's in hand.
pub fn Hand.remove(edit self, id: Id) {
  claim @limit == old @limit
  claim if (old self).has(id) { not @is_full() } else { identical(self, old self) }
  claim every other: Id { @has(other) == (other != id and (old self).has(other)) }

  @ids.change(ids => { ids.swap_remove(id) })
}

// A client's hands: one for the supervisor that it has now, and one for each that it has left with
// requests in hand. Those count again if it returns, or that supervisor could pass the limit.
pub type Hands<Holder: Key + Copy + Owned, Id: Key + Copy + Owned> {
  pub readonly holder: Holder,
  pub readonly present: Hand<Id>,
  former: Shrinking<Map<Holder, Hand<Id>>> = Shrinking.new(Map()),

  // The size of `former` after it was last swept.
  swept_size: Size = 0,
}
  claim not @former.items.has(@holder)
  claim every holder: Holder {
    if @former.items.get(holder) is some(hand) { hand.limit == @present.limit }
  }

pub fn Hands.new(holder: Holder, limit: WorkLimit) -> Hands<Holder, Id> {
  claim result.holder == holder and result.present.limit == limit and not result.is_full()
  claim every other: Holder {
    every id: Id { not result.has(other, id) }
  }

  Hands { holder, present: Hand.new(limit) }
}

pub fn Hands.is_full(self) -> Bool { @present.is_full() }

// Notes that the present holder has received a request.
pub fn Hands.add(edit self, id: Id) {
  proved require not @is_full()
  claim @holder == old @holder and @present.limit == old @present.limit
  claim every holder: Holder {
    every other: Id {
      @has(holder, other) == ((old self).has(holder, other) or (holder == @holder and other == id))
    }
  }

  @present.add(id)
}

// Frees a request, if this holder has it in hand.
pub fn Hands.remove(edit self, holder: Holder, id: Id) {
  claim @holder == old @holder and @present.limit == old @present.limit
  claim if @is_full() { (old self).is_full() }
  claim (old self).has(holder, id) or identical(self, old self)
  claim every other_holder: Holder {
    every other: Id {
      @has(other_holder, other)
        == ((old self).has(other_holder, other) and not (other_holder == holder and other == id))
    }
  }

  if holder == @holder {
    @present.remove(id)
  } else if @former.items.get(holder) is some(found) and found.ids.items.has(id) {
    @former.change(former => {
      edit hand = former[holder]
      hand.remove(id)
      if hand.is_empty() { former.swap_remove(holder) }
    })
  }
}

// Makes another holder the present one. The hands of those that aren't alive may be forgotten.
pub fn Hands.move_to(edit self, holder: Holder, is_alive: pure fn(Holder) -> Bool) {
  proved require holder != @holder
  claim @holder == holder and @present.limit == old @present.limit
  claim every other: Holder {
    every id: Id {
      @has(other, id) == (old self).has(other, id) or not (is_alive(other) or @has(other, id))
    }
  }

  @former.change(former => {
    next = former.swap_remove(holder) else Hand<Id>.new(@present.limit)
    left = replace(edit @present, next)
    if not left.is_empty() { former[@holder] = left }
  })

  @holder = holder

  // Otherwise each crash would leave a hand behind for good. Waiting until their number has doubled
  // keeps a move's average time constant.
  if @former.items.size > 2 * @swept_size {
    @former.change(former => former.retain((other, _) => is_alive(other)))
    @swept_size = @former.items.size
  }
}

// The claims are written in terms of these definitions, which are never compiled.

spec fn Hand.has(self, id: Id) -> Bool { @ids.items.has(id) }

pub spec fn Hands.has(self, holder: Holder, id: Id) -> Bool {
  if holder == @holder {
    @present.has(id)
  } else {
    @former.items.get(holder) is some(hand) and hand.has(id)
  }
}
