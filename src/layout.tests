import ./wire

fn queue_fields(queue: Queue) -> List<Field> {
  [queue.count, queue.numbers.field, queue.blocks.field, queue.overtaken.field]
}

fn stem_fields(layout: Layout) -> List<Field> {
  var all: List<Field> = [layout.lead, layout.sender_number, layout.sent, layout.acked]
  all.extend([layout.held, layout.misheld, layout.phase])
  all
}

fn expect_apart(fields: [Field], words: Int) {
  var taken = List.filled(words, u64(0))
  for field in fields {
    bits = field.mask << field.shift
    expect taken[field.word] & bits == 0
    taken[field.word] |= bits
  }
}

test "fields stay within their words, and never share a bit" (design: Design) {
  for words in 1..=max_words {
    layout = Layout.widest(design, words) else continue
    expect_apart(stem_fields(layout), min(layout.stem_words, max_stem_words))
    expect_apart(queue_fields(layout.data), cargo_words)
    expect_apart(queue_fields(layout.acks), cargo_words)
    all = stem_fields(layout) + queue_fields(layout.data) + queue_fields(layout.acks)
    expect all.sum(field => field.mask.count_ones()) <= 64 * words
  }
}

test "every design fits, with as many blocks as a word has lanes for" (design: Design) {
  layout = Layout.widest(design, max_words) else panic("it doesn't fit")
  expect layout.data.blocks.width == min(64 / design.wire.capacity, 16)
}

test "the largest design fits, at each capacity" {
  capacity = each(1..9)
  design = Design {
    numbers: 256,
    send_window: 32,
    receive_window: 32,
    acks: :selective,
    restarts: :both,
    recovery: :zero,
    wire: wire.Rules { capacity, reordering: :up_to(15) },
  }

  expect Layout.widest(design, max_words)?.data.blocks.width == min(64 / capacity, 16)
  expect Layout.widest(design, max_words) is some(layout) and layout.stem_words <= max_stem_words
  expect Layout.widest(design, 2) is none
}

test "selective repeat with three bits, on a wire that holds four, takes one word" {
  design = Design {
    numbers: 8,
    send_window: 4,
    receive_window: 4,
    acks: :selective,
    wire: wire.Rules { capacity: 4, loss: true, duplication: true },
  }

  expect Layout.widest(design, 1) is not none
}
