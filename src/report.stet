// Words the results for a person.
import ./bounds { Limit }
import ./design { Design }
import ./ends { Block }
import ./fewest { Answer, Evidence, Question, Try, Unit }
import ./findings { Ending, Findings, Sightings, Verdict }
import ./ladder { block_name, block_names }
import ./layout
import ./link { Flaw, Link }
import ./story { Story }
import ./wire

const untried = "Longer ones weren't tried."

pub fn of_search(design: Design, findings: Findings) -> Text {
  var sections: List<Text> = [summary(design)]
  if findings.dead_end is some(told) and not is_prelude(told, findings.ending) {
    sections.push(counterexample(told))
  }

  match findings.ending {
    :at_dead_end => {}
    :wrong_delivery(told) => sections.push(counterexample(told))
    :unfinished(limit) => sections.push(unfinished(findings, limit))
    :exhausted => sections.push(match findings.verdict() {
      :safe => safe(design)
      else => "On this wire, no story of any length has a wrong delivery.\n"
    })
    :at_max_steps => sections.push(match findings.verdict() {
      :passed(steps) => passed(design, steps)
      else => "No story of {up_to(findings.depth)} has a wrong delivery. {untried}\n"
    })
  }

  sections.push(effort(design, findings))
  sections.join("\n")
}

fn safe(design: Design) -> Text {
  var text = "SAFE: on this wire, no story of any length has a wrong delivery or a dead end.\n"
  if design.wire_may_hide_a_flaw() { text.add(larger_wire_warning(design)) }
  text
}

fn larger_wire_warning(design: Design) -> Text {
  reason = "The windows add up to more than the {design.numbers} numbers"
  "{reason}, so a wire that holds more may break this design.\n"
}

fn passed(design: Design, max_steps: Int) -> Text {
  var text = "NO FLAW in any story of {up_to(max_steps)}. {untried}\n"
  if max_steps < design.min_steps_to_wrap() { text.add(wrapping_warning(design)) }
  text
}

fn wrapping_warning(design: Design) -> Text {
  reason = "The numbers can't wrap around in fewer than {design.min_steps_to_wrap()} steps"
  "{reason}, so their width has hardly been tested.\n"
}

// Whether it's a lost block's story that the wrong delivery's begins with, and so draws anyway.
fn is_prelude(dead_end: Story, ending: Ending) -> Bool {
  dead_end.flaw() is :dead_end(:lost_block(_))
    and ending is :wrong_delivery(told)
    and told.steps.starts_with(dead_end.steps)
}

pub fn of_replay(story: Story) -> Text {
  ending = if story.flaw() is some(flaw) {
    telling(story, flaw)
  } else {
    "NO FLAW at the end of this story. Other stories weren't tried.\n\n{ladder.draw(story)}"
  }

  "{summary(story.ending.design)}\n{ending}"
}

pub fn of_wire(unit: Unit, capacity: Int, tries: [Try]) -> Text {
  var results = List<Text>()
  for run in tries.chunks_by(made => result_name(made.verdict)) {
    widths = width_range(unit, run[0].width, run[run.size - 1].width)
    results.push("{result_name(run[0].verdict)} with {widths}")
  }

  "Wire holds {capacity}: {results.join(", ")}\n"
}

fn result_name(verdict: Verdict) -> Text {
  match verdict {
    :safe => "safe"
    :passed(steps) => "no flaw in {up_to(steps)}"
    :flawed(_) => "flawed"
    :unfinished(_, _) => "unfinished"
  }
}

pub fn of_evidence(unit: Unit, evidence: Evidence) -> Text {
  Evidence { width, capacity, seen, story } = evidence
  told = if story is some(drawn) { counterexample(drawn) } else { undrawn(seen) }
  "Without --fewest, and with --{unit.name} {width} --capacity {capacity}:\n{told}"
}

pub fn of_answer(question: Question, answer: Answer) -> Text {
  Question { unit, widest, .. } = question
  on_wire = "on a wire that holds {question.design.wire.capacity}"
  match answer {
    :fewest(width) => "FEWEST: it takes {width_name(unit, width)}, {on_wire}.\n"
    :none_is_safe => "NONE: nothing up to {width_name(unit, widest)} is safe, {on_wire}.\n"
    :passed(least) => {
      width = width_name(unit, least.width)
      "NO FLAW in any story of {up_to(least.steps)} with {width}. {untried}\n"
        + "It takes at least {width}, {on_wire}.\n"
    }
    :unfinished(least, limit, safe_width) => {
      width = width_name(unit, least.width)
      widths = safe_width.map(most => width_range(unit, least.width, most)) else "at least {width}"
      unfinished_line(limit)
        + ruled_out(least.steps, "a flaw with {width}")
        + "It takes {widths}, {on_wire}.\n"
    }
  }
}

fn width_name(unit: Unit, width: Int) -> Text { width.with_noun(unit.singular, unit.name) }

fn width_range(unit: Unit, first: Int, last: Int) -> Text {
  if first == last { width_name(unit, last) } else { "{first} to {width_name(unit, last)}" }
}

pub fn summary(design: Design) -> Text {
  restarts = match design.restarts {
    :neither => "none"
    :sender | :receiver => "of the {design.restarts.name}, with {design.recovery.name}"
    :both => "of both ends, with {design.recovery.name}"
  }

  windows = "send window {design.send_window}, receive window {design.receive_window}"
  """
    Protocol: numbers 0 to {design.numbers - 1}, {windows}, {design.acks.name} acks
    Wire:     holds {design.wire.capacity} each way, with {fault_list(design.wire)}
    Restarts: {restarts}

    """
}

fn fault_list(rules: wire.Rules) -> Text {
  var faults = List<Text>()
  if rules.loss { faults.push("loss") }
  if rules.duplication { faults.push("duplication") }
  match rules.reordering {
    :in_order => {}
    :up_to(limit) => faults.push("up to {limit.with_noun("overtake", "overtakes")} of a packet")
    :unlimited => faults.push("any reordering")
  }

  if faults.is_empty() { "no faults" } else { faults.join(", ") }
}

fn counterexample(told: Story) -> Text {
  flaw = told.flaw() else panic("the search checks that each of its stories ends in a flaw")
  "{telling(told, flaw)}To play it again, add: --replay '{story.notation(told.steps)}'\n"
}

fn unfinished(findings: Findings, limit: Limit) -> Text {
  untraced = findings.untraced()
  sought = if findings.dead_end is none { "a flaw" } else { "a wrong delivery" }
  outlook = if untraced.has_any() { undrawn(untraced) } else { ruled_out(findings.depth, sought) }
  unfinished_line(limit) + outlook
}

fn ruled_out(length: Int, sought: Str) -> Text {
  "No story of {up_to(length)} has {sought}, but a longer one may.\n"
}

fn up_to(length: Int) -> Text { "up to {length.with_noun("step", "steps")}" }

fn unfinished_line(limit: Limit) -> Text { "UNFINISHED: {limit_message(limit)}.\n" }

// If both kinds were seen, it names the dead end, which is the shorter.
fn undrawn(seen: Sightings) -> Text {
  (flaw, length) = if seen.dead_end is some(steps) {
    ("A dead end", steps)
  } else {
    ("A wrong delivery", seen.wrong_delivery else panic("a flaw was seen"))
  }

  "{flaw} was seen after {length.with_noun("step", "steps")}, but there's no room to draw it.\n"
}

table limit_message(limit: Limit) -> Str {
  :states => "there are more states than --max-states allows"
  :memory => "there are more states than fit in memory"
  :reach  => "the sender can get further from the receiver than a packed state can say"
}

fn effort(design: Design, findings: Findings) -> Text {
  count = findings.state_count
  states = if count == 1 { "1 state" } else { "{count.with_commas()} states" }
  words = findings.words.with_noun("word", "words")
  steps = findings.depth.with_noun("step", "steps")
  folding = if layout.can_fold(design) { "rotations folded" } else { "no rotations to fold" }
  "Explored {states} of {words}, {steps} deep, with {folding}.\n"
}

fn telling(story: Story, flaw: Flaw) -> Text {
  length = story.steps.size.with_noun("step", "steps")
  (title, moral) = match flaw {
    :wrong_delivery(got, wanted) => (
      "WRONG DELIVERY",
      "The receiver delivered block {block_name(got)} where block {block_name(wanted)} belongs.",
    )
    :dead_end(:standstill) => ("DEAD END", standstill(story.ending))
    :dead_end(:lost_block(block)) => ("DEAD END", lost_block(block))
  }

  "{title} in {length}\n\n{ladder.draw(story)}\n{moral}\n"
}

fn standstill(link: Link) -> Text {
  var waiting = List<Int>()
  for place, is_acked in link.sender.is_acked {
    if not is_acked { waiting.push(link.sender.oldest + place) }
  }

  wanted = "{block_name(link.receiver.delivered.size)} as #{link.receiver.number}"
  """
    The receiver waits for block {wanted}. The sender's window is full, so it can only
    resend {block_names(waiting)}, and that changes nothing at either end.
    """
}

fn lost_block(block: Block) -> Text {
  name = block_name(block)
  "The sender has ticked off block {name}, but the receiver lacks it and no copy is on the wire."
}
