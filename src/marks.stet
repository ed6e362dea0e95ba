// Marks have a bit for each place in a window.
import ./design { max_window }

pub spec fn are_marks(marks: Int) -> Bool { 0 <= marks < 1 << max_window }

pub spec fn has_mark(marks: Int, place: Int) -> Bool {
  opaque

  claim if result { 0 <= place < max_window and marks != 0 }

  are_marks(marks) and has_bit32(u32(marks), place)
}

pub inline fn is_marked(marks: Int, place: Int) -> Bool {
  claim if are_marks(marks) { result == has_mark(marks, place) }

  (marks >> place) & 1 == 1
}

pub inline fn marked(marks: Int, place: Int, is_added: Bool) -> Int {
  claim if are_marks(marks) and place < max_window {
    are_marks(result) and every at in 0..max_window {
      has_mark(result, at) == (has_mark(marks, at) or (is_added and at == place))
    }
  }

  marks | (Int(is_added) << place)
}

pub inline fn slid(marks: Int, count: Int) -> Int {
  claim if are_marks(marks) {
    are_marks(result)
      and every at in 0..max_window { has_mark(result, at) == has_mark(marks, count + at) }
  }

  marks >> count
}

pub inline fn first_unmarked(marks: Int) -> Int {
  claim if are_marks(marks) {
    0 <= result <= max_window
      and not has_mark(marks, result)
      and every at in 0..result { has_mark(marks, at) }
  }

  (~u64(marks)).trailing_zeros()
}

pub inline fn has_mark_before(marks: Int, place: Int) -> Bool {
  claim if are_marks(marks) {
    result == any at in 0..place { has_mark(marks, at) }
  }

  prove if are_marks(marks) and marks != 0 { has_mark(marks, u64(marks).trailing_zeros()) }
  marks & ((1 << place) - 1) != 0
}

pub inline fn unmarked_before(marks: Int, place: Int) -> Int {
  claim if are_marks(marks) and place <= max_window {
    are_marks(result) and every at in 0..max_window {
      has_mark(result, at) == (at < place and not has_mark(marks, at))
    }
  }

  ((1 << place) - 1) & ~marks
}

pub inline fn without(marks: Int, others: Int) -> Int {
  claim if are_marks(marks) and are_marks(others) {
    are_marks(result) and every at in 0..max_window {
      has_mark(result, at) == (has_mark(marks, at) and not has_mark(others, at))
    }
  }

  marks & ~others
}
