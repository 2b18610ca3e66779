fn paired(old_keys: [u8], new_keys: [u8]) -> Pairing {
  var pairing = Pairing(old_keys.size, new_keys.size)
  pairing.join_equal(old_keys, new_keys)
  pairing
}

test "inserted, removed and moved keys are told apart" {
  pairing = paired("abcd", "dxab")
  expect pairing.sources == [3, none, 0, 1]
  expect pairing.targets == [2, 3, none, 0]
}

test "a repeated key stays with its neighbors" {
  expect paired("a-b-c-d", "ab-c-d").sources == [0, 2, 3, 4, 5, 6]
  expect paired("---a", "-a").sources == [2, 3]
}

type Letter = u8 where it < 4

test "only equal keys are paired, and as many as can be" (
  before: List<Letter>,
  after: List<Letter>,
) {
  pairing = paired(before.map(key => u8(key)), after.map(key => u8(key)))
  for new_at, key in after {
    if pairing.source(new_at) is some(old_at) {
      expect before[old_at] == key and pairing.target(old_at) == u32(new_at)
    } else {
      for old_at, old_key in before { expect old_key != key or pairing.target(old_at) is not none }
    }
  }
}
