// Which rows and columns of a new sheet are taken to be which of the old one.
import bytes { Bytes }

// Pairs old positions with new ones, one to one. An old position that has no partner was removed,
// and a new one was inserted.
pub type Pairing {
  sources: List<u32?>,  // by new position
  targets: List<u32?>,  // by old position
}
  claim every new_at, source in @sources {
    if source is some(old_at) {
      old_at < @targets.size and @targets[old_at] is some(back) and back == new_at
    }
  }
  claim every old_at, target in @targets {
    if target is some(new_at) {
      new_at < @sources.size and @sources[new_at] is some(back) and back == old_at
    }
  }

pub Pairing is Bytes

pub data Layout { rows: Pairing, columns: Pairing }

pub fn Pairing.new(old_count: Size, new_count: Size) -> Pairing {
  Pairing { sources: List.filled(new_count, none), targets: List.filled(old_count, none) }
}

pub fn Pairing.old_count(self) -> Size { @targets.size }

pub fn Pairing.new_count(self) -> Size { @sources.size }

pub fn Pairing.source(self, new_at: Int) -> u32? { @sources[new_at] }

pub fn Pairing.target(self, old_at: Int) -> u32? { @targets[old_at] }

// Whether it has every pair that `earlier` had.
pub spec fn Pairing.extends(self, earlier: Pairing) -> Bool {
  @sources.size == earlier.sources.size
    and @targets.size == earlier.targets.size
    and every new_at, source in earlier.sources {
      if source is not none { @sources[new_at] == source }
    }
}

pub spec fn Pairing.are_paired(self, old_at: Int, new_at: Int) -> Bool {
  0 <= new_at < @sources.size and @sources[new_at] is some(source) and source == old_at
}

spec fn Pairing.are_free(self, old_at: Int, new_at: Int) -> Bool {
  @targets.get(old_at) is some(none) and @sources.get(new_at) is some(none)
}

// Whether each pair that `earlier` lacked has the same key on both sides.
spec fn Pairing.has_joined_only_equal<K: Exact + Equal>(
  self,
  earlier: Pairing,
  old_keys: [K],
  new_keys: [K],
) -> Bool {
  every new_at, source in @sources {
    if source is some(old_at) and not earlier.are_paired(old_at, new_at) {
      old_at < old_keys.size and new_at < new_keys.size and old_keys[old_at] == new_keys[new_at]
    }
  }
}

// Whether it pairs every two positions that alone have some key.
pub spec fn Pairing.has_sole_pairs<K: Exact + Equal>(self, old_keys: [K?], new_keys: [K?]) -> Bool {
  every old_at in 0..old_keys.size {
    every new_at in 0..new_keys.size {
      if share_known_key(old_keys, old_at, new_keys, new_at) { @are_paired(old_at, new_at) }
    }
  }
}

// The same, except where `earlier` had already paired one of the two.
pub spec fn Pairing.has_sole_pairs_after<K: Exact + Equal>(
  self,
  earlier: Pairing,
  old_keys: [K?],
  new_keys: [K?],
) -> Bool {
  every old_at in 0..old_keys.size {
    every new_at in 0..new_keys.size {
      if share_known_key(old_keys, old_at, new_keys, new_at) and earlier.are_free(old_at, new_at) {
        @are_paired(old_at, new_at)
      }
    }
  }
}

// Whether two positions have the same key, and no other on either side has it.
spec fn share_sole_key<K: Exact + Equal>(
  old_keys: [K],
  old_at: Int,
  new_keys: [K],
  new_at: Int,
) -> Bool {
  is_sole(old_keys, old_at) and is_sole(new_keys, new_at) and old_keys[old_at] == new_keys[new_at]
}

spec fn share_known_key<K: Exact + Equal>(
  old_keys: [K?],
  old_at: Int,
  new_keys: [K?],
  new_at: Int,
) -> Bool {
  share_sole_key(old_keys, old_at, new_keys, new_at) and new_keys[new_at] is not none
}

spec fn is_sole<K: Exact + Equal>(keys: [K], at: Int) -> Bool {
  0 <= at < keys.size and every other in 0..keys.size {
    if other != at { keys[other] != keys[at] }
  }
}

// Pairs two positions, unless either has a partner already.
pub fn Pairing.join_if_free(edit self, old_at: Int, new_at: Int) {
  if @targets[old_at] is none and @sources[new_at] is none {
    @targets[old_at] = u32(new_at)
    @sources[new_at] = u32(old_at)
  }
}

// Pairs free positions whose keys are equal. Keys that repeat, such as those of blank rows, follow
// their neighbors where they can, so that removing one doesn't make all the later ones seem to
// move.
pub fn Pairing.join_equal<K: Key + Copy>(edit self, old_keys: [K], new_keys: [K]) {
  claim @extends(old self)

  @join_unique(old_keys, new_keys)
  @join_neighbors(old_keys, new_keys)
  @join_in_order(old_keys, new_keys)
}

// Pairs free positions by the keys that occur exactly once on each side.
pub fn Pairing.join_unique<K: Key + Copy>(edit self, old_keys: [K], new_keys: [K]) {
  claim @extends(old self)
  claim every old_at in 0..old_keys.size {
    every new_at in 0..new_keys.size {
      if share_sole_key(old_keys, old_at, new_keys, new_at)
          and (old self).are_free(old_at, new_at) {
        @are_paired(old_at, new_at)
      }
    }
  }

  claim @has_joined_only_equal(old self, old_keys, new_keys)

  old_positions = sole_positions(old_keys)
  new_positions = sole_positions(new_keys)
  for key, position in new_positions {
    invariant @extends(old self)
    invariant @has_joined_only_equal(old self, old_keys, new_keys)
    invariant every old_at in 0..old_keys.size {
      every new_at in 0..new_keys.size {
        if share_sole_key(old_keys, old_at, new_keys, new_at)
            and (old self).are_free(old_at, new_at) {
          @are_paired(old_at, new_at) or (@are_free(old_at, new_at) and _rest.has(new_keys[new_at]))
        }
      }
    }

    if position is some(new_at) and old_positions.get(key) is some(some(old_at)) {
      @join_if_free(old_at, new_at)
    }
  }
}

// The same, where some positions have no key. Two of those aren't alike for that.
pub fn Pairing.join_known<K: Key + Copy>(edit self, old_keys: [K?], new_keys: [K?]) {
  claim @extends(old self)
  claim @has_sole_pairs_after(old self, old_keys, new_keys)
  claim @has_joined_only_equal(old self, old_keys, new_keys)

  var joined = copy self
  joined.join_unique(old_keys, new_keys)
  for new_at, key in new_keys {
    // It takes over the pairs of `joined` one at a time, and has all the known ones so far.
    invariant @extends(old self) and joined.extends(self)
    invariant every earlier in 0..new_at {
      if new_keys[earlier] is not none { @sources[earlier] == joined.sources[earlier] }
    }

    if key is not none and joined.source(new_at) is some(old_at) { @join_if_free(old_at, new_at) }
  }
}

// Maps each key to its position, or to none if it has several.
fn sole_positions<K: Key + Copy>(keys: [K]) -> Map<K, u32?> {
  claim every key, position in result {
    if position is some(at) { at < keys.size and keys[at] == key }
  }

  claim every at in 0..keys.size {
    if is_sole(keys, at) { result.get(keys[at]) is some(some(found)) and found == at }
  }

  var positions = Map<K, u32?>()
  for at, key in keys {
    invariant every seen, _ in positions {
      any earlier in 0..at { keys[earlier] == seen }
    }

    invariant every earlier in 0..at {
      if is_sole(keys, earlier) {
        positions.get(keys[earlier]) is some(some(found)) and found == earlier
      }
    }

    edit position = positions.get_or_insert(key, u32(at))
    if position != u32(at) { position = none }
  }

  positions
}

// Extends each run of pairs forward and then backward, for as long as the keys agree.
fn Pairing.join_neighbors<K: Key>(edit self, old_keys: [K], new_keys: [K]) {
  for new_at in 1..new_keys.size {
    old_at = Int(@sources[new_at - 1] else continue) + 1
    if old_at < old_keys.size and old_keys[old_at] == new_keys[new_at] {
      @join_if_free(old_at, new_at)
    }
  }

  for new_at in reverse 0..new_keys.size - 1 {
    old_at = Int(@sources[new_at + 1] else continue) - 1
    if old_at >= 0 and old_keys[old_at] == new_keys[new_at] { @join_if_free(old_at, new_at) }
  }
}

fn Pairing.join_in_order<K: Key + Copy>(edit self, old_keys: [K], new_keys: [K]) {
  var free = Map<K, List<Size>>()
  for old_at, key in reverse old_keys {
    if @targets[old_at] is none { free.get_or_insert(key, []).push(old_at) }
  }

  for new_at, key in new_keys {
    if @sources[new_at] is not none { continue }
    edit candidates = free.get(key) else continue
    if candidates.pop() is some(old_at) { @join_if_free(old_at, new_at) }
  }
}
