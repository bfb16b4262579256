test "a hand is full at its limit, and each request is freed once" {
  limit = each(1, 2, 100)
  var hand = Hand<Int>.new(limit)
  for id in 0..limit {
    expect not hand.is_full()
    hand.add(id)
  }

  hand.remove(limit)
  expect hand.is_full()
  for id in 0..limit {
    expect hand.ids.items.has(id)
    for _ in 0..2 {
      hand.remove(id)
      expect not hand.ids.items.has(id)
        and hand.ids.items.size == limit - id - 1
        and not hand.is_full()
    }
  }
}

test "a limit is 1 or more" {
  expect WorkLimit.of(each(-1, 0)) is none
  expect WorkLimit.of(each(1, Int.max_value())) is not none
}

test "a new holder has nothing in hand, and a former one has what it hasn't freed" {
  var hands = Hands<Int, Int>.new(1, 2)
  for id in [10, 11] { hands.add(id) }
  hands.move_to(2, _ => true)
  expect hands.present.is_empty()

  hands.add(20)
  hands.remove(1, 10)
  hands.remove(1, 20)
  hands.remove(2, 11)
  expect hands.present.ids.items.keys() == [20]
  hands.move_to(1, _ => true)
  expect hands.present.ids.items.keys() == [11]

  hands.remove(2, 20)
  expect hands.former.items.is_empty()
}

test "the hands of lost holders don't pile up, and a live one's is kept" {
  var hands = Hands<Int, Int>.new(0, 1)
  for next in 1..100 {
    hands.add(next)
    hands.move_to(next, holder => holder == 0 or holder == next)
    expect hands.former.items.size <= 2
  }

  hands.move_to(0, _ => true)
  expect hands.present.ids.items.keys() == [1]
}
