// Where each part of a link's state goes in a few 64-bit words.
//
// A packed state is seen from the receiver. Sequence numbers count from the one that it expects,
// and blocks from the one that it wants. So states that differ only by rotated numbering, or by how
// much of the file has gone by, have the same words.
//
// A state has three parts, which are packed apart. Its stem is the two ends, and each wire's cargo
// is all that's on that wire.
import ./design { Design }
import ./wire { max_capacity }

// The largest design fits in this many.
pub const max_words = 7

// Each part fits in this many by itself.
pub const cargo_words = 3
pub const max_stem_words = 3

const word_bits = 64
const max_block_bits = 16

pub type Shift = Int where 0 <= it < word_bits

// A run of bits within one word. One that a design doesn't need has no bits, and is always 0.
pub data Field { word: Int, shift: Shift, mask: u64 }

pub spec fn Field.fits(self, words: Int) -> Bool {
  opaque
  0 <= @word < words and @mask & (@mask +% 1) == 0 and (@mask <<% @shift) >> @shift == @mask
}

pub spec fn Field.is_apart(self, other: Field) -> Bool {
  opaque
  @word != other.word or (@mask <<% @shift) & (other.mask <<% other.shift) == 0
}

// A field that has a lane for each packet on a wire, with the oldest in the lowest bits. Unused
// lanes are 0. `ones` has a 1 in every lane.
pub data Lanes { field: Field, count: Int, width: Shift, mask: u64, ones: u64 }

pub spec fn Lanes.are_sound(self) -> Bool {
  1 <= @count <= max_capacity
    and @width <= max_block_bits
    and @count * @width <= word_bits
    and @mask == (1 << @width) - 1
    and @field.mask == (1 << (@count * @width)) - 1
    and match @width {
      0 => @ones == 0
      1 => @ones == @field.mask
      2 => @ones == @field.mask & 0x5555
      3 => @ones == @field.mask & 0x24_9249
      4 => @ones == @field.mask & 0x1111_1111
      else => true  // Only counts of overtakes use `ones`.
    }
}

pub spec fn Lanes.has(self, place: Int) -> Bool { @are_sound() and 0 <= place < @count }

// A block's lane has 1 for the block that the receiver wants, 2 for the next, and so on. It has 0
// for any that's already delivered, since all of those are equally wrong. Acks have no blocks.
pub data Queue { count: Field, numbers: Lanes, blocks: Lanes, overtaken: Lanes }

pub data Layout {
  design: Design,
  data: Queue,
  acks: Queue,
  words: Int,           // A whole state fits in this many, with its cargoes and stem together.
  stem_words: Int,      // The other fields are the stem's.
  overtake_limit: Int,  // With any reordering this is 1, and overtakes aren't counted.
  lead: Field,          // The sender's oldest block, plus lead_bias.
  lead_bias: Int,
  sender_number: Field,  // That block's number.
  sent: Field,           // How many blocks have been sent from there on.
  acked: Field,          // A bit for each of those that has had a selective ack.
  held: Field,           // A bit for each place in the receiver's window that's filled.
  misheld: Field,        // A bit for each of those that has the wrong block.
  phase: Field,          // The receiver's true number, if the numbering can't be folded.
}

// The stem's fields are within this many words, and no two of them share a bit.
pub spec fn Layout.has_stem_in(self, words: Int) -> Bool {
  are_laid_out([@lead, @sender_number, @sent, @acked, @held, @misheld, @phase], words)
}

pub spec fn Layout.is_sound(self, stem_words: Int) -> Bool {
  @has_stem_in(stem_words) and (@phase.mask == 0) == can_fold(@design)
}

pub spec fn Layout.has_sound_wires(self) -> Bool { @data.suits(@design) and @acks.suits(@design) }

pub spec fn Queue.is_sound(self, words: Int) -> Bool {
  are_laid_out([@numbers.field, @blocks.field, @overtaken.field, @count], words)
    and @numbers.are_sound()
    and @blocks.are_sound()
    and @overtaken.are_sound()
    and @blocks.count == @numbers.count
    and @overtaken.count == @numbers.count
    and @overtaken.width <= 4
}

// It has a lane for each packet, room for any number, and counts overtakes just if they're limited.
pub spec fn Queue.suits(self, design: Design) -> Bool {
  @is_sound(cargo_words)
    and @numbers.count == design.wire.capacity
    and @numbers.mask >= design.numbers - 1
    and match design.wire.reordering {
      :up_to(limit) => limit <= @overtaken.mask
      else => @overtaken.width == 0
    }
}

spec fn are_laid_out(fields: [Field], words: Int) -> Bool {
  every i, field in fields {
    field.fits(words) and every j, other in fields { i == j or field.is_apart(other) }
  }
}

// Returns the layout in this many words that can tell the most blocks apart, if there's any. A
// sound protocol only needs a window's worth, but false acks can send a broken one far ahead.
pub fn Layout.widest(design: Design, words: Int) -> Layout? {
  claim if result is some(layout) {
    layout.design == design
      and layout.has_sound_wires()
      and layout.is_sound(layout.stem_words)
      and layout.is_sound(max_stem_words)
  }

  most = min(word_bits / design.wire.capacity, max_block_bits)
  for block_bits in reverse bits_for(design.send_window)..most + 1 {
    layout = Layout.with_block_bits(design, block_bits)
    if layout.words <= words { return Layout { ..layout, words } }
  }

  none
}

pub fn Layout.with_block_bits(design: Design, block_bits: Int) -> Layout {
  require 0 <= block_bits <= max_block_bits
  claim result.design == design
  claim result.is_sound(result.stem_words)
  claim 1 <= result.stem_words <= max_stem_words
  claim result.has_sound_wires()

  (overtake_limit, overtake_bits) = match design.wire.reordering {
    :in_order => (0, 0)
    :up_to(limit) => (Int(limit), bits_for(limit))
    :unlimited => (1, 0)
  }

  number_bits = bits_for(design.numbers - 1)
  held_bits = if design.receive_window > 1 { design.receive_window } else { 0 }
  var space = Space {}, data_space = Space {}, ack_space = Space {}
  layout = Layout {
    design,
    data: data_space.queue(design.wire.capacity, number_bits, block_bits, overtake_bits),
    words: 0,
    stem_words: 0,
    acks: ack_space.queue(design.wire.capacity, number_bits, 0, overtake_bits),
    overtake_limit,
    lead: space.field(block_bits + 1),
    lead_bias: 1 << block_bits,
    sender_number: space.field(number_bits),
    sent: space.field(bits_for(design.send_window)),
    acked: space.field(if design.acks is :selective { design.send_window } else { 0 }),
    held: space.field(held_bits),
    misheld: space.field(held_bits),
    phase: space.field(if can_fold(design) { 0 } else { number_bits }),
  }

  var together = Space {}
  for bits in data_space.widths + ack_space.widths + space.widths { _ = together.field(bits) }
  Layout { ..layout, words: together.used.size, stem_words: space.used.size }
}

// Rotating every number changes nothing, unless a restart goes back to 0 and so singles one out.
pub fn can_fold(design: Design) -> Bool {
  design.restarts is :neither or design.recovery is :resume
}

fn bits_for(largest: Int) -> Int { u64(largest).bit_width() }

// How many bits of each word have been given out, and to fields of what widths.
type Space {
  used: List<Int> = [],
  widths: List<Int> = [],
  fields: ProofOnly<List<Field>> = proof_only([]),
}
  claim every bits in @used { 0 < bits <= word_bits }
  claim are_laid_out(@fields, max(@used.size, 1))
  claim every field in @fields { field.is_below(@used.get(field.word) else 0) }

spec fn Space.end(self) -> Int {
  if @used.last() is some(last) { (@used.size - 1) * word_bits + last } else { 0 }
}

// Whether it's all in this many of its word's lowest bits.
spec fn Field.is_below(self, bits: Int) -> Bool {
  opaque
  bits >= word_bits or (bits >= 0 and (@mask <<% @shift) >> bits == 0)
}

proof fn is_apart_from_lower(field: Field, lower: Field) {
  require (lower.mask <<% lower.shift) >> field.shift == 0
  claim (field.mask <<% field.shift) & (lower.mask <<% lower.shift) == 0 by bits
}

fn Space.field(edit self, bits: Int) -> Field {
  require 0 <= bits <= word_bits
  claim @fields == old @fields + [result] and result.mask == (1 << bits) - 1
  claim @used.size >= max(old @used.size, min(bits, 1))

  // At worst, it goes after all the others.
  claim @end()
    <= bits
      + if (old self).end() % word_bits + bits <= word_bits {
        (old self).end()
      } else {
        (old self).end().ceil_div(word_bits) * word_bits
      }

  var field = Field { word: 0, shift: 0, mask: 0 }
  if bits > 0 {
    @widths.push(bits)
    word = @used.find_where(used => used + bits <= word_bits) else @used.size
    @used.grow_to(word + 1, 0)
    field = Field { word, shift: @used[word], mask: u64.max_value() >> (word_bits - bits) }
    prove every other in @fields { field.is_apart(other) and other.is_apart(field) } by {
      if other.word == word { is_apart_from_lower(field, other) }
    }

    @used[word] += bits
  }

  @fields = proof_only(@fields + [field])
  field
}

fn Space.lanes(edit self, count: Int, width: Int) -> Lanes {
  claim if 1 <= count <= max_capacity and width <= max_block_bits { result.are_sound() }

  field = @field(count * width)
  mask = (u64(1) << width) - 1
  Lanes { field, count, width, mask, ones: if width == 0 { 0 } else { field.mask / mask } }
}

fn Space.queue(
  edit self,
  capacity: Int,
  number_bits: Int,
  block_bits: Int,
  overtake_bits: Int,
) -> Queue {
  proved require @used.is_empty() and @fields.is_empty()
  proved require 1 <= capacity <= max_capacity and 0 <= overtake_bits <= 4
  proved require max(number_bits, block_bits) <= max_block_bits
  claim result.is_sound(cargo_words)
  claim result.numbers.count == capacity
  claim result.numbers.width == number_bits and result.overtaken.width == overtake_bits

  numbers = @lanes(capacity, number_bits)
  blocks = @lanes(capacity, block_bits)
  overtaken = @lanes(capacity, overtake_bits)
  count = @field(bits_for(capacity))

  // The first two take at most a word each, and the others can share one.
  prove @used.size <= cargo_words

  // So they're apart, as all of a space's fields are.
  prove @fields == [numbers.field, blocks.field, overtaken.field, count]
  Queue { numbers, blocks, overtaken, count }
}
