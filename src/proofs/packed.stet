// Why a write to a field reads back, and leaves the rest of its word alone.
part of packed

proof fn change_writes_field(word: u64, field: Field, bits: u64, change: u64) {
  spec (mask, shift) = (field.mask, field.shift)

  require bits <= mask, mask & (mask +% 1) == 0, (mask <<% shift) >> shift == mask
  require change == (((word >> shift) & mask) ^ bits) <<% shift

  claim ((word ^ change) >> shift) & mask == bits by bits
  claim change & ~(mask <<% shift) == 0 by bits
}

proof fn change_spares_other(word: u64, field: Field, other: Field, change: u64) {
  require change & ~(field.mask <<% field.shift) == 0
  require field.word == other.word, field.is_apart(other)
  claim ((word ^ change) >> other.shift) & other.mask == (word >> other.shift) & other.mask

  part_is_apart(change, field.mask <<% field.shift, other.mask <<% other.shift)
  xor_spares_bits(word, change, other.mask, other.shift)
}

proof fn part_is_apart(part: u64, whole: u64, other: u64) {
  require part & ~whole == 0, whole & other == 0
  claim part & other == 0 by bits
}

proof fn xor_spares_bits(word: u64, change: u64, mask: u64, shift: Shift) {
  require change & (mask <<% shift) == 0
  claim ((word ^ change) >> shift) & mask == (word >> shift) & mask by bits
}
