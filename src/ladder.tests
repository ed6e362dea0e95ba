import ./design { Design }

const faulty = wire.Rules { loss: true, duplication: true, reordering: :unlimited }

fn drawing(design: Design, steps: Str) -> Text { draw(story.replay(design, story.parse(steps))) }

test "it draws overtaking, duplicates, losses, a handshake and a wrong delivery" {
  design = Design {
    numbers: 2,
    send_window: 2,
    receive_window: 2,
    restarts: :both,
    recovery: :handshake,
    wire: faulty,
  }

  steps =
    "send send dup-data:2 lose-data:2 data ack:2 dup-ack lose-ack resend restart-receiver data"
  expect drawing(design, steps) == """
                sender                             receiver
     1       sends A ├── #0 A ──┐                  │
     2       sends B ├── #1 B ──│─┐                │
     3               │          │ ├──────── #1 B ─>│ holds B (the wire keeps a duplicate)
                     │          │ │     ┌─ ack 0 ──┤
     4               │          │ ×     │          │ (the wire loses #1 B)
     5               │          └───────│── #0 A ─>│ delivers A, B
                     │                ┌─│─ ack 0 ──┤
     6    ignores it │<─ ack 0 ───────┘ │          │
     7    ignores it │<─ ack 0 ─────────┤          │ (the wire keeps a duplicate)
     8               │                  ×          │ (the wire loses ack 0)
     9     resends A ├── #0 A ──┐                  │
    10  agrees to #0 ╞══════════│══════════════════╡ restarts at #0
    11               │          └────────── #0 A ─>│ delivers A IN PLACE OF C
                     │                  ┌─ ack 1 ──┤

    """
}

test "it marks a restart on the end's own line" {
  design = Design { numbers: 2, restarts: :both }
  expect drawing(design, "send restart-sender send data restart-receiver ack") == """
               sender                           receiver
     1      sends A ├── #0 A ──┐                │
     2     restarts *          │                │
     3      sends A ├── #0 A ──│─┐              │
     4              │          └─│────── #0 A ─>│ delivers A
                    │            │   ┌─ ack 1 ──┤
     5              │            │   │          * restarts
     6  ticks off A │<─ ack 1 ───│───┘          │

    """
}

test "blocks are named as a spreadsheet's columns are" {
  expect block_names([0, 25, 26, 51, 52, 701, 702]) == "A, Z, AA, AZ, BA, ZZ, AAA"
}

test "whatever happens, each step is drawn, and no packet is left out of its lane" (
  design: Design,
  choices: List<Step>,
) {
  var steps = List<Step>(), link = link.Link.new(design)
  for step in choices {
    (next, _) = link.after(step) catch _ { continue }
    link = next
    steps.push(step)
  }

  played = story.replay(design, steps)
  var sketch = Sketch {}
  for i, step in steps { sketch.add(i + 1, step, played.events[i], design.recovery) }
  expect sketch.lanes.size == link.data.packets.size + link.acks.packets.size
  numbers = draw(played).lines().filter_map(line => line.trim().cut(' ').0.to_int())
  expect numbers == List.filled_by(steps.size, i => i + 1)
}
