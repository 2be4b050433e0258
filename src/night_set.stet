// Some of one tour's nights, at a bit each. However many there are, it's small enough to be saved
// with a cancellation on a full server.
import ./terms { Night, max_nights }

// No two nights of a tour share a bit, since no tour is longer than `max_nights`.
pub data NightSet { words: List<u64> = [] }

fn bit_of(night: Night) -> Int { night.floor_mod(max_nights) }

pub fn NightSet.is_empty(self) -> Bool { @words.is_empty() }

pub fn NightSet.has(self, night: Night) -> Bool {
  bit = bit_of(night)
  @words.get(bit / 64) is some(word) and (word >> (bit % 64)) & 1 == 1
}

pub fn NightSet.add(edit self, night: Night) {
  claim every other: Night {
    if (other - night).abs() < max_nights {
      @has(other) == (other == night or (old self).has(other))
    }
  }

  bit = bit_of(night)
  if @is_empty() { @words = List.filled(max_nights.ceil_div(64), u64(0)) }
  @words[bit / 64] |= u64(1) << (bit % 64)
}

test "a NightSet has just the nights that were added, wherever the tour falls" (
  first: u16,
  picks: List<u16>,
) {
  nights = picks.map(pick => Int(first) + Int(pick) % max_nights)
  var set = NightSet {}
  for night in nights { set.add(night) }
  for night in Int(first)..Int(first) + max_nights { expect set.has(night) == nights.has(night) }
}
