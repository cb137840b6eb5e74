// Counts how often each of a drawing's hashes comes up.

// A longer list is divided by hash, so that each part's table fits in the cache.
const usual_part_size = 1 << 15

// Replaces each hash with how often it's in the list.
pub fn count_repeats(take hashes: List<u32>, part_size: Int = usual_part_size) -> List<u32> {
  require part_size > 0

  if hashes.size <= 2 * part_size { return count_in_table(hashes, stir) }
  size = u64(hashes.size / part_size)
  var sizes = List.filled(Int(size), 0)
  for hash in hashes { sizes[slot_of(hash, 1, size)] += 1 }
  var parts = sizes.map(room => {
    var part = List<u32>()
    part.reserve_exact(room)
    part
  })

  for hash in hashes { parts[slot_of(hash, 1, size)].push(hash) }
  parts.parallel_each((_, edit part) => { part = count_in_table(part.take(), stir) })
  for edit hash in reverse hashes {
    hash = parts[slot_of(hash, 1, size)].pop() else panic("the hash went into this part")
  }

  hashes
}

// Multiplying by a power of this puts the hashes in another order.
const stir: u32 = 0x9e37_79b1

type Tally { hash: u32, count: u32 }

// The last hash to want a slot gets it, and the
// losers try again by themselves, which avoids the unpredictable branches of probing.
fn count_in_table(take hashes: List<u32>, salt: u32) -> List<u32> {
  var slots = List.filled(hashes.size + 1, Tally { hash: 0, count: 0 })
  size = u64(slots.size)
  for hash in hashes { slots[slot_of(hash, salt, size)].hash = hash }
  for hash in hashes {
    edit tally = slots[slot_of(hash, salt, size)]
    tally.count += u32(tally.hash == hash)
  }

  var losers = List<u32>()
  for edit hash in hashes {
    tally = slots[slot_of(hash, salt, size)]
    if tally.hash != hash { losers.push(hash) }
    hash = if tally.hash == hash { tally.count } else { 0 }
  }

  if losers.is_empty() { return hashes }
  slots = []
  var counts = count_in_table(losers, salt *% stir), next = 0
  for edit count in hashes {
    if count == 0 { (count, next) = (counts[next], next + 1) }
  }

  hashes
}

inline fn slot_of(hash: u32, salt: u32, size: u64) -> Int {
  Int((u64(hash *% salt) << 32).mul_high(size))
}
