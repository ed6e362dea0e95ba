// The command line, and the design that it describes.
import cli
import ./bounds { Room }
import ./design { AckStyle, Design, NumberCount, Recovery, Restarts, Window }
import ./fewest { Question }
import ./search { StateCount }
import ./wire { Capacity, Overtakes, Reordering }

type Bits = Int where 1 <= it <= 8
type StepCount = Int where 1 <= it <= 1_000_000

// It's a list so that a second --restarts is seen, and can't silently replace the first.
type NamedRestarts = List<Restarts>
  where it.size == 1, "give it only once. For both ends, write --restarts both"

// Finds the shortest packet story in which a sliding-window protocol delivers wrong data, loses an
// acknowledged block or gets stuck. Exits with 0 if there's none, 1 if there is, even with no room
// to draw it, and 3 if the search runs out of room before it sees one.
//
// A warning follows SAFE if a small wire may hide that the numbers are too few. A larger wire may
// also break a design that gets no warning.
//
// With --fewest, it tries each width and capacity up to those given, and says how many numbers the
// design needs, as in --fewest --numbers 16 --send-window 8 --capacity 4. Then it exits with 0 if
// it finds the fewest, 1 if no width is safe, and 3 if a try on the largest wire is unfinished. In
// that case it says how long a story it ruled out, for the narrowest unfinished width.
//
// With --max-steps, a design passes and exits with 0 if no story of up to that many steps has a
// flaw, though a longer one may. A warning follows if that's too few steps for the numbers to wrap.
// --fewest gives no warnings. On each wire, it stops at the first width that passes or is
// unfinished. If it ends at one that passes, it says that the design takes at least that many
// numbers, and exits with 0.
//
// Give --restarts only once. Any other option that's repeated keeps its last value.
pub data Options {
  bits: Bits?,  // how wide a sequence number is
  numbers: NumberCount?,  // or how many sequence numbers there are
  send_window: Window = 1,  // how many blocks may be unacknowledged
  receive_window: Window = 1,  // how many blocks the receiver has room for
  acks: AckStyle = :cumulative,  // what an ack covers
  restarts: NamedRestarts = [:neither],  // which ends may restart
  recovery: Recovery?,  // how an end goes on after a restart, which is resume if not given
  capacity: Capacity = 2,  // how many packets the wire holds each way
  loss: Bool,  // the wire may lose packets
  duplication: Bool,  // the wire may duplicate packets
  reordering: Reorder?,  // how many later packets may overtake one: 0 to 15, or any
  max_states: StateCount = 50_000_000,  // how many states the search may store
  max_steps: StepCount?,  // how long a story to look for, with no limit if not given
  fewest: Bool,  // find the narrowest safe width, up to the one that's given
  replay: Text?,  // play this story, and don't search
}
  where (bits is none) != (numbers is none), "give either --bits or --numbers",
    recovery is none or not restarts.has(:neither), "--recovery needs --restarts",
    not fewest or replay is none, "give --fewest or --replay, but not both"

pub Options is cli.Cli {
  acks as "--acks",
  restarts as "--restarts",
  recovery as "--recovery",
  reordering as "--reordering N|any",
  replay as "--replay STEPS"
}

// The library says of any list that it can be repeated, but --restarts can't.
pub fn help_text(request: cli.Error) -> Text {
  request.help.map(line => "{line}\n").join("").replace("can be repeated", "neither by default")
}

pub data Reorder { limit: Reordering }

pub Reorder is Shown {
  fn text(self) -> Text {
    match @limit {
      :in_order => "0"
      :up_to(count) => "{count}"
      :unlimited => "any"
    }
  }
}

pub Reorder is FromText {
  misfit = "must be from 0 to 15, or any"

  fn read(text: Str) -> Reorder? {
    if text == "any" { return Reorder { limit: :unlimited } }
    count = try text.to_int()
    Reorder { limit: if count == 0 { :in_order } else { :up_to(try Overtakes.of(count)) } }
  }
}

pub fn Options.design(self) -> Design {
  // No end that was named is left out.
  claim every named in @restarts { result.restarts == named }

  Design {
    numbers: @numbers else (1 << (@bits else panic("the options have --bits or --numbers"))),
    send_window: @send_window,
    receive_window: @receive_window,
    acks: @acks,
    restarts: @restarts[0],
    recovery: @recovery else :resume,
    wire: wire.Rules {
      capacity: @capacity,
      loss: @loss,
      duplication: @duplication,
      reordering: @reordering?.limit else :in_order,
    },
  }
}

pub fn Options.question(self, room: Room) -> Question {
  design = @design()
  if @bits is some(bits) {
    Question { design, unit: :bits, widest: bits, room }
  } else {
    Question { design, unit: :numbers, widest: design.numbers, room }
  }
}
