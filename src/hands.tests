test "a hand is full at its limit, and each request is freed once" {
  limit = each(1, 2, 100)
  var hand = Hand<Int>.new(limit)
  for id in 0..limit {
    expect not hand.is_full()
    hand.add(id)
  }

  expect not hand.remove(limit) and hand.is_full()
  for id in 0..limit {
    expect hand.remove(id) and not hand.remove(id) and not hand.is_full()
  }
}

test "a limit is 1 or more" {
  expect WorkLimit.of(each(-1, 0)) is none
  expect WorkLimit.of(each(1, Int.max_value())) is not none
}
