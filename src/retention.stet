// How many of a sheet's versions are kept.

pub type VersionCount = Int where 2 <= it <= 1_000

// `older_bytes` is for all of a sheet's versions but the current one, as they're stored.
pub data Limits { versions: VersionCount, older_bytes: Size = 512 << 20 }

// Given the sizes of the versions before the current one, newest first, returns how many stay.
pub fn Limits.count_kept(self, sizes: [Size]) -> Size {
  claim result <= sizes.size and result < @versions

  // The one before the current version always stays, and any more only within the limit.
  claim if sizes.size > 0 { result >= 1 }
  claim result <= 1 or sizes[..result].sum() <= @older_bytes

  // No version goes that there's room for.
  claim result == sizes.size or result + 1 == @versions or sizes[..result + 1].sum() > @older_bytes

  var total = 0
  for count, size in sizes {
    total += size
    if count + 1 == @versions or (count > 0 and total > @older_bytes) { return count }
  }

  sizes.size
}
