// Counts what one side of a row has against what the other has. Callers choose what's counted, such
// as figures or bare numbers, and never see a sign.

// How many more times we have each thing than they do. What neither side has is even.
pub type Surplus<K: Key + Copy + Owned> { counts: Map<K, Int> }

pub fn Surplus.new() -> Surplus<K> { Surplus { counts: Map() } }

pub fn Surplus.of(ours: [K], theirs: [K]) -> Surplus<K> {
  var surplus = Surplus<K>.new()
  for our in ours { surplus.add_ours(our) }
  for their in theirs { surplus.add_theirs(their) }
  surplus
}

pub fn Surplus.add_ours(edit self, key: K) { @counts.increment(key) }

pub fn Surplus.add_theirs(edit self, key: K) { @counts.get_or_insert(key, 0) -= 1 }

pub fn Surplus.remove_ours(edit self, key: K) { @add_theirs(key) }

pub fn Surplus.remove_theirs(edit self, key: K) { @add_ours(key) }

pub fn Surplus.we_have_more(self, key: K) -> Bool { (@counts.get(key) else 0) > 0 }

pub fn Surplus.they_have_more(self, key: K) -> Bool { (@counts.get(key) else 0) < 0 }

pub fn Surplus.is_even(self, key: K) -> Bool { (@counts.get(key) else 0) == 0 }
