// Finds the narrowest numbers that make a design safe, by a search for each width and each wire.
import ./design { Design }
import ./explorer { Limit, Room, Sightings }
import ./search
import ./story { Story }
import ./wire { Capacity }

// What a width counts.
pub table Unit | singular: Str | narrowest: Int {
  numbers      | "number"      | 2
  bits         | "bit"         | 1
}

// `widest` and the design's capacity are the most to try. Each try has all of the room.
pub data Question { design: Design, unit: Unit, widest: Int, room: Room }

pub type Outcome = safe | flawed(Sightings) | unfinished(Limit)

pub data Try { width: Int, capacity: Capacity, outcome: Outcome }

pub type Answer =
  | fewest(width: Int)
  | none_is_safe
  | unfinished(Limit, at_least: Int, at_most: Int?)

pub fn Question.design_with(self, width: Int, capacity: Capacity) -> Design {
  numbers = match @unit {
    :numbers => width
    :bits => 1 << width
  }

  Design { ..@design, numbers, wire: wire.Rules { ..@design.wire, capacity } }
}

// Tells of each wire as soon as it's done, and returns the tries of the last.
pub fn survey<E>(question: Question, tell: fn(Capacity, [Try]) fails E) -> List<Try> {
  var flawed = Map<Int, Try>(), tries = List<Try>()
  for capacity in 1..question.design.wire.capacity + 1 {
    tries = try_widths(question, capacity, flawed)
    tell(capacity, tries)
    for each_try in tries {
      if each_try.outcome is :flawed(_) { flawed[each_try.width] = each_try }
    }
  }

  tries
}

// A width that's in `flawed` isn't searched again. Its try on a smaller wire stands for this one.
fn try_widths(question: Question, capacity: Capacity, flawed: Map<Int, Try>) -> List<Try> {
  var tries = List<Try>()
  for width in question.unit.narrowest..question.widest + 1 {
    latest = flawed.get(width) else Try {
      width,
      capacity,
      outcome: outcome_of(question.design_with(width, capacity), question.room),
    }

    tries.push(latest)
    if latest.outcome is :safe { break }
  }

  tries
}

fn outcome_of(design: Design, room: Room) -> Outcome {
  findings = search.search(design, room, :verdict)
  match (findings.verdict(), findings.ending) {
    (:safe, _) => :safe
    (:flawed, _) => :flawed(findings.seen)
    (:unfinished, :unfinished(limit)) => :unfinished(limit)
    (:unfinished, _) => panic("an unfinished search names its limit")
  }
}

// The tries are one wire's, so only the last can be safe.
pub fn answer(tries: [Try]) -> Answer {
  safe_width = tries.first_where(each_try => each_try.outcome is :safe)?.width
  for each_try in tries {
    if each_try.outcome is :unfinished(limit) {
      return :unfinished(limit, at_least: each_try.width, at_most: safe_width)
    }
  }

  if safe_width is some(width) { :fewest(width) } else { :none_is_safe }
}

// A flawed try, and the story of its shortest flaw if there was room to trace that.
pub data Evidence { width: Int, capacity: Capacity, seen: Sightings, story: Story? }

// It's for the widest of the tries that's flawed, if any is.
pub fn evidence(question: Question, tries: [Try]) -> Evidence? {
  for _, each_try in reverse tries {
    Try { width, capacity, outcome } = each_try
    :flawed(seen) = outcome else continue
    findings = search.search(question.design_with(width, capacity), question.room, :shortest_flaw)
    story = if findings.ending is :wrong_delivery(told) { told } else { findings.dead_end }
    return Evidence { width, capacity, seen, story }
  }

  none
}
