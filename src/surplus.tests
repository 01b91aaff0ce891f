type Few = Int where 0 <= it <= 2

test "the side that has more of something is the one that a plain count gives" (
  ours: List<Few>,
  theirs: List<Few>,
) {
  var surplus = Surplus<Int>.of(ours.map(our => Int(our)), theirs.map(their => Int(their)))
  for key in 0..=3 {
    (our_count, their_count) = (ours.count(our => our == key), theirs.count(their => their == key))
    expect surplus.we_have_more(key) == (our_count > their_count)
    expect surplus.they_have_more(key) == (their_count > our_count)
    expect surplus.is_even(key) == (our_count == their_count)
  }

  for our in ours { surplus.remove_ours(our) }
  for their in theirs { surplus.remove_theirs(their) }
  expect [0, 1, 2].all(key => surplus.is_even(key))
}
