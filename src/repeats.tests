import random

test "each hash is replaced by its count" (seed: u64, others: List<u32>) {
  var rng = random.new(seed)
  kinds = [0, u32.max_value()] + others
  hashes = List.filled_by(rng.below(300), _ => kinds[rng.below(kinds.size)] +% u32(rng.below(3)))
  expected = hashes.map(hash => u32(hashes.count(other => other == hash)))
  expect count_repeats(hashes, each(1, 10, 1000)) == expected
}
