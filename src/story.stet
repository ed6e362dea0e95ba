// A story is a list of steps that has been played from the start on the plain link. Only `replay`
// makes one, so nothing can be drawn that didn't happen.
part proofs/story

import ./design { Design, End, Step }
import ./link { Event, Flaw, Link }
import ./wire { Fate }

pub type Story {
  pub readonly steps: List<Step>,
  pub readonly events: List<Event>,
  pub readonly ending: Link,
  links: ProofOnly<List<Link>>,  // The link at the start, and after each step.
}
  // The events and the ending are just what the steps make of a new link.
  claim is_played(@ending.design, @steps, @events, @links) and @links[@steps.size] == @ending

// The rest follows from the design and the steps.
pub Story is Equal {
  fn equals(self, other: Story) -> Bool {
    @ending.design == other.ending.design and @steps == other.steps
  }
}

spec fn is_played(design: Design, steps: [Step], events: [Event], links: [Link]) -> Bool {
  events.size == steps.size
    and links.size == steps.size + 1
    and links[0] == Link.new(design)
    and every i, step in steps {
      links[i].after(step) returns _ and links[i].after(step) == (links[i + 1], events[i])
    }
}

// Positions count from 1, as the ladder's do.
pub data Refused { position: Int, reason: Text }
pub data UnknownStep { word: Text }

pub fn replay(design: Design, steps: [Step]) -> Story {
  claim if succeeds { result.steps == steps and result.ending.design == design }

  var current = Link.new(design), events = List<Event>()
  spec var links: List<Link> = [current]
  for index, step in steps {
    invariant is_played(design, steps[..index], events, links) and links[index] == current

    (next, event) = current.after(step) catch e {
      reason = match e {
        link.Refusal(refusal) => refusal.message
        wire.Refusal(refusal) => refusal.message
      }

      fail Refused { position: index + 1, reason }
    }

    current = next
    events.push(event)
    spec links += [current]
  }

  Story { steps, events, ending: current, links: proof_only(links) }
}

pub fn Story.flaw(self) -> Flaw? { @ending.flaw() }

pub spec fn Story.is_wrong_delivery_of(self, design: Design) -> Bool {
  @ending.design == design and @flaw() is :wrong_delivery(_, _)
}

pub spec fn Story.is_dead_end_of(self, design: Design) -> Bool {
  @ending.design == design and @flaw() is :dead_end(_)
}

// Writes steps as words, such as `send resend lose-data:2 data`. A suffix gives the place, counted
// from 1, and is left out for the oldest.
pub fn notation(steps: [Step]) -> Text { steps.map(step => word_for(step)).join(" ") }

pub fn parse(text: Str) -> List<Step> {
  var steps = List<Step>()
  for word in text.words() { steps.push(parse_word(word) else fail UnknownStep { word }) }
  steps
}

table prefix(fate: Fate) -> Str {
  :arrives    => ""
  :duplicated => "dup-"
  :lost       => "lose-"
}

fn word_for(step: Step) -> Text {
  match step {
    :send => "send"
    :resend(place) => "resend{suffix(place)}"
    :data(place, fate) => "{prefix(fate)}data{suffix(place)}"
    :ack(place, fate) => "{prefix(fate)}ack{suffix(place)}"
    :restart(end) => "restart-{end.name}"
  }
}

fn suffix(place: Size) -> Text {
  if place == 0 { "" } else { ":{place + 1}" }
}

fn parse_word(word: Str) -> Step? {
  if word == "send" { return :send }
  if word.strip_prefix("restart-") is some(end) { return :restart(try End.from_name(end)) }

  (name, digits) = word.cut(':')
  place = if digits is some(given) { try parse_place(given) } else { 0 }
  if name == "resend" { return :resend(place) }
  for fate in Fate.all {
    if name == "{prefix(fate)}data" { return :data(place, fate) }
    if name == "{prefix(fate)}ack" { return :ack(place, fate) }
  }

  none
}

fn parse_place(digits: Str) -> Size? {
  ordinal = try digits.parse_digits(10)
  if ordinal == 0 { none } else { Size.of(ordinal - 1) }
}
