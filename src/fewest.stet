// Finds the narrowest numbers that make a design safe, by a search for each width and each wire.
import ./bounds { Limit, Room }
import ./design { Design }
import ./findings { Sightings, Verdict }
import ./search
import ./story { Story }
import ./wire { Capacity }

// What a width counts.
pub table Unit | singular: Str | narrowest: Int {
  numbers      | "number"      | 2
  bits         | "bit"         | 1
}

// `widest` and the design's capacity are the most to try. Each try has all of the room.
pub data Question { design: Design, unit: Unit, widest: Int, room: Room }

pub data Try { width: Int, capacity: Capacity, verdict: Verdict }

pub type Answer =
  | fewest(width: Int)
  | passed(Unsettled)
  | none_is_safe
  | unfinished(Unsettled, Limit, safe_width: Int?)

// The narrowest width that isn't known to be flawed. It has no flaw in up to this many steps, but
// isn't known to be safe either.
pub data Unsettled { width: Int, steps: Int }

pub fn Question.design_with(self, width: Int, capacity: Capacity) -> Design {
  numbers = match @unit {
    :numbers => width
    :bits => 1 << width
  }

  Design { ..@design, numbers, wire: wire.Rules { ..@design.wire, capacity } }
}

// Its verdict is that of a search of its width and capacity, which had all of the room.
spec fn Question.bears_out(self, made: Try) -> Bool {
  opaque

  @design_with(made.width, made.capacity) returns _
    and verdict_of(@design_with(made.width, made.capacity), @room) returns _
    and verdict_of(@design_with(made.width, made.capacity), @room) == made.verdict
}

// The try of a smaller wire only counts if it's flawed.
spec fn Question.is_tried_by(self, width: Int, capacity: Int, made: Try) -> Bool {
  @bears_out(made)
    and made.width == width
    and (made.capacity == capacity or (made.capacity < capacity and made.verdict is :flawed(_)))
}

// No wider width is tried on that wire.
spec fn Question.stops_at(self, made: Try) -> Bool {
  match made.verdict {
    :safe | :passed(_) => true
    :unfinished(_, _) => @room.steps is not none
    :flawed(_) => false
  }
}

// There's a try for each width from the narrowest, until it stops at one or none is left.
spec fn Question.is_covered_by(self, capacity: Int, tries: [Try]) -> Bool {
  (every i, made in tries {
    @is_tried_by(@unit.narrowest + i, capacity, made)
      and made.width <= @widest
      and (not @stops_at(made) or i == tries.size - 1)
  })
    and ((tries.last() is some(made) and @stops_at(made)) or @unit.narrowest + tries.size > @widest)
}

// The answer's widths are safe on the largest wire, or flawed on it or a smaller one, as it says.
pub spec fn Question.has_answer(self, answer: Answer) -> Bool {
  match answer {
    :fewest(width) => @is_safe_with(width) and @is_flawed_below(width)
    :passed(least) => @is_flawed_below(least.width)
      and least.width <= @widest
      and @has_verdict(least.width, :passed(least.steps))
    :none_is_safe => @is_flawed_below(@widest + 1)
    :unfinished(least, limit, safe_width) => @is_flawed_below(least.width)
      and @has_verdict(least.width, :unfinished(limit, least.steps))
      and (if safe_width is some(width) {
        @room.steps is none and least.width < width and @is_safe_with(width)
      })
  }
}

spec fn Question.has_verdict(self, width: Int, verdict: Verdict) -> Bool {
  @bears_out(Try { width, capacity: @design.wire.capacity, verdict })
}

spec fn Question.is_safe_with(self, width: Int) -> Bool {
  width <= @widest and @has_verdict(width, :safe)
}

spec fn Question.is_flawed_below(self, end: Int) -> Bool {
  every width in @unit.narrowest..end { @is_flawed_with(width) }
}

spec fn Question.is_flawed_with(self, width: Int) -> Bool {
  any made: Try {
    @is_tried_by(width, @design.wire.capacity, made) and made.verdict is :flawed(_)
  }
}

// Tells of each wire as soon as it's done, and returns the tries of the last.
pub fn survey<E>(question: Question, tell: fn(Capacity, [Try]) fails E) -> List<Try> {
  claim if succeeds {
    question.is_covered_by(question.design.wire.capacity, result)
  }

  // No wire's widths are tried twice.
  claim before try_widths(_, latest, _) {
    every try_widths(_, earlier, _) returned _ { earlier < latest }
  }

  var flawed = Map<Int, Try>(), tries = List<Try>()
  for capacity in 1..question.design.wire.capacity + 1 {
    invariant capacity == 1 or question.is_covered_by(capacity - 1, tries)
    invariant question.has_flaws(capacity - 1, flawed)

    tries = try_widths(question, capacity, flawed)
    tell(capacity, tries)
    for made in tries {
      invariant question.has_flaws(capacity, flawed)

      if made.verdict is :flawed(_) { flawed[made.width] = made }
    }
  }

  tries
}

spec fn Question.has_flaws(self, capacity: Int, flawed: Map<Int, Try>) -> Bool {
  every width, made in flawed {
    @is_tried_by(width, capacity, made) and made.verdict is :flawed(_)
  }
}

// A width that's in `flawed` isn't searched again. Its try on a smaller wire stands for this one.
fn try_widths(question: Question, capacity: Capacity, flawed: Map<Int, Try>) -> List<Try> {
  proved require question.has_flaws(capacity - 1, flawed)
  claim question.is_covered_by(capacity, result)

  // With a limit on steps, no search begins once one has run out of room.
  claim before verdict_of(_, _) {
    question.room.steps is none
      or every verdict_of(_, _) returned earlier { earlier is not :unfinished(_, _) }
  }

  var tries = List<Try>()
  for width in question.unit.narrowest..question.widest + 1 {
    invariant width == question.unit.narrowest + tries.size
    invariant every i, made in tries {
      question.is_tried_by(question.unit.narrowest + i, capacity, made)
        and not question.stops_at(made)
        and made.width <= question.widest
    }

    latest = flawed.get(width) else Try {
      width,
      capacity,
      verdict: verdict_of(question.design_with(width, capacity), question.room),
    }

    tries.push(latest)
    if latest.verdict is :safe | :passed(_) { break }
    if latest.verdict is :unfinished(_, _) and question.room.steps is not none { break }
  }

  tries
}

fn verdict_of(design: Design, room: Room) -> Verdict {
  // It's the verdict of a search of this design, in this room.
  claim any search.search(searched, given, _) returned findings {
    (searched, given) == (design, room) and result == findings.verdict()
  }

  search.search(design, room, :verdict).verdict()
}

// The tries are one wire's, so only the last can be safe or have passed.
pub fn answer(tries: [Try]) -> Answer {
  claim (result is :unfinished(_, _, _)) == any made in tries { made.verdict is :unfinished(_, _) }
  claim every question: Question {
    if question.is_covered_by(question.design.wire.capacity, tries) { question.has_answer(result) }
  }

  safe_width = tries.first_where(made => made.verdict is :safe)?.width
  for made in tries {
    if made.verdict is :unfinished(limit, steps) {
      return :unfinished(Unsettled { width: made.width, steps }, limit, safe_width)
    }
  }

  if tries.last() is some(made) and made.verdict is :passed(steps) {
    return :passed(Unsettled { width: made.width, steps })
  }

  if safe_width is some(width) { :fewest(width) } else { :none_is_safe }
}

// A flawed try, and the story of its shortest flaw if there was room to trace that.
pub data Evidence { width: Int, capacity: Capacity, seen: Sightings, story: Story? }

// It's for the widest of the tries that's flawed, if any is.
pub fn evidence(question: Question, tries: [Try]) -> Evidence? {
  claim (result is none) == every made in tries { made.verdict is not :flawed(_) }
  claim if result is some(shown) {
    any i, made in tries {
      made == Try { width: shown.width, capacity: shown.capacity, verdict: :flawed(shown.seen) }
        and every later in i + 1..tries.size { tries[later].verdict is not :flawed(_) }
    }
  }

  // The story was played with the width and the capacity that go with it, and ends in a flaw.
  claim if result is some(shown) and shown.story is some(told) {
    told.ending.design == question.design_with(shown.width, shown.capacity)
      and told.flaw() is not none
  }

  for _, made in reverse tries {
    Try { width, capacity, verdict } = made
    :flawed(seen) = verdict else continue
    findings = search.search(question.design_with(width, capacity), question.room, :shortest_flaw)
    story = if findings.ending is :wrong_delivery(told) { told } else { findings.dead_end }
    return Evidence { width, capacity, seen, story }
  }

  none
}
