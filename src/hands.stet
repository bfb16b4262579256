// The requests that a supervisor has in hand for one client, up to that client's limit.

// How many of a client's requests its supervisor may have in hand at once.
pub type WorkLimit = Int where it >= 1

pub type Hand<Id: Key + Copy + Owned> {
  pub readonly limit: WorkLimit,
  pub readonly ids: Set<Id> = Set(),

  // The most that `ids` has held since it was last shrunk.
  peak: Size = 0,
}
  claim @ids.size <= @limit

pub fn Hand.new(limit: WorkLimit) -> Hand<Id> {
  claim result.limit == limit and result.ids.is_empty()

  Hand { limit }
}

pub fn Hand.is_full(self) -> Bool { @ids.size == @limit }

pub fn Hand.add(edit self, id: Id) {
  proved require not @is_full()
  claim @limit == old @limit
  claim every other: Id { @ids.has(other) == (other == id or (old @ids).has(other)) }

  @ids.add(id)
  @peak = max(@peak, @ids.size)
}

// Returns whether the request was in hand.
pub fn Hand.remove(edit self, id: Id) -> Bool {
  claim result == (old @ids).has(id) and @limit == old @limit
  claim if result { not @is_full() } else { identical(self, old self) }
  claim every other: Id { @ids.has(other) == (other != id and (old @ids).has(other)) }

  if not @ids.swap_remove(id) { return false }

  // Otherwise each client would keep room for the most that it has ever had in hand.
  if @ids.size < @peak / 4 {
    @ids.shrink_to_fit()
    @peak = @ids.size
  }

  true
}
