// Draws a story as a ladder diagram. Time runs down the page, with the sender on the left and the
// receiver on the right. A packet leaves one side, waits in a lane, and crosses to the other side
// at the step where it arrives.
import ./design { End, Recovery, Step }
import ./ends { Block, Number, Packet, Reaction }
import ./link { Event }
import ./story { Story }
import ./wire { Fate }

type Direction = data | ack

// Each direction counts its lanes from its own end.
data Lane { direction: Direction, index: Int }

type Line = leaves(Lane, label: Text) | lands(Lane, Fate, label: Text) | restart(End) | handshake

// `waiting` has the lanes that other packets are in.
data Row { step: Int?, line: Line, waiting: List<Lane>, sender: Text, receiver: Text }

// `lanes` has one item for each packet in flight, in the order they were sent.
type Sketch { rows: List<Row> = [], lanes: List<Lane> = [] }

// The widths are those of the part between the two ends.
data Columns { label_width: Int, data_lanes: Int, ack_lanes: Int }

pub fn draw(story: Story) -> Text {
  var sketch = Sketch {}
  for index, step in story.steps {
    sketch.add(index + 1, step, story.events[index], story.ending.design.recovery)
  }

  columns = Columns.fitting(sketch.rows)
  step_width = max("{story.steps.size}".size, 2)
  note_width = sketch.rows.map(row => row.sender.size).max() else 0
  left_width = max(note_width, "sender".size)
  heading = "sender".pad_start(step_width + left_width + 4)
  var text = "{heading}{" ".repeat(columns.width())}receiver\n"
  for row in sketch.rows {
    step = (row.step.map(number => "{number}") else "").pad_start(step_width)
    line = "{step}  {row.sender.pad_start(left_width)} {columns.paint(row)} {row.receiver}"
    text.add("{line.trim_end()}\n")
  }

  text
}

// Blocks are named A to Z, AA, AB and so on, so that they can't be taken for sequence numbers.
pub fn block_name(block: Block) -> Text {
  letter = Char(u8(Int('A') + block % 26))
  if block < 26 { "{letter}" } else { "{block_name(block / 26 - 1)}{letter}" }
}

pub fn block_names(blocks: [Block]) -> Text { blocks.map(block => block_name(block)).join(", ") }

fn data_label(packet: Packet) -> Text { "#{packet.number} {block_name(packet.block)}" }

fn ack_label(ack: Number) -> Text { "ack {ack}" }

fn reaction_note(reaction: Reaction, packet: Packet) -> Text {
  match reaction {
    :ignored => "ignores it"
    :held => "holds {block_name(packet.block)}"
    :delivered(first, blocks) => {
      names = List.filled_by(blocks.size, i => delivery_name(blocks[i], first + i))
      "delivers {names.join(", ")}"
    }
  }
}

fn delivery_name(got: Block, wanted: Block) -> Text {
  if got == wanted { block_name(got) } else { "{block_name(got)} IN PLACE OF {block_name(wanted)}" }
}

fn Sketch.add(edit self, number: Int, step: Step, event: Event, recovery: Recovery) {
  match event {
    :sent(packet) => @leave(number, :data, data_label(packet), "sends {block_name(packet.block)}")
    :resent(packet) =>
      @leave(number, :data, data_label(packet), "resends {block_name(packet.block)}")
    :data_lost(packet) => @land(number, step, data_label(packet), "", "")
    :data_arrived(packet, reaction, ack) => {
      @land(number, step, data_label(packet), "", reaction_note(reaction, packet))
      if ack is some(sent) { @leave(none, :ack, ack_label(sent), "") }
    }
    :ack_lost(ack) => @land(number, step, ack_label(ack), "", "")
    :ack_arrived(ack, acked) => {
      note = if acked.is_empty() { "ignores it" } else { "ticks off {block_names(acked)}" }
      @land(number, step, ack_label(ack), note, "")
    }
    :restarted(end) => @restart(number, end, recovery)
  }
}

fn Sketch.leave(edit self, number: Int?, direction: Direction, label: Str, sender: Str) {
  var lane = Lane { direction, index: 0 }
  while @lanes.has(lane) { lane.index += 1 }
  @rows.push(Row {
    step: number,
    line: :leaves(lane, label),
    waiting: @lanes,
    sender,
    receiver: "",
  })

  @lanes.push(lane)
}

fn Sketch.land(edit self, number: Int, step: Step, label: Str, sender: Str, receiver: Str) {
  (direction, place, fate) = match step {
    :data(place, fate) => (Direction.data, place, fate)
    :ack(place, fate) => (Direction.ack, place, fate)
    else => panic("only a step of the wire lands a packet")
  }

  lane = @lanes.filter(each => each.direction == direction)[place]
  waiting = @lanes.filter(each => each != lane)
  if fate is not :duplicated { @lanes = waiting }
  remark = match fate {
    :arrives => receiver
    :duplicated => "{receiver} (the wire keeps a duplicate)"
    :lost => "(the wire loses {label})"
  }

  line = Line.lands(lane, fate, label)
  @rows.push(Row { step: number, line, waiting, sender, receiver: remark.trim_start() })
}

fn Sketch.restart(edit self, number: Int, end: End, recovery: Recovery) {
  (line, own, other) = match recovery {
    :resume => (Line.restart(end), "restarts", "")
    :zero => (Line.restart(end), "restarts at #0", "")
    :handshake => (Line.handshake, "restarts at #0", "agrees to #0")
  }

  (sender, receiver) = if end is :sender { (own, other) } else { (other, own) }
  @rows.push(Row { step: number, line, waiting: @lanes, sender, receiver })
}

fn Columns.fitting(rows: [Row]) -> Columns {
  var columns = Columns { label_width: 0, data_lanes: 0, ack_lanes: 0 }
  for row in rows {
    :leaves(lane, label) = row.line else continue
    columns.label_width = max(columns.label_width, label.size + 5)
    edit count = if lane.direction is :data { columns.data_lanes } else { columns.ack_lanes }
    count = max(count, lane.index + 1)
  }

  columns
}

fn Columns.width(self) -> Int { 2 * (@label_width + @data_lanes + @ack_lanes) + 1 }

// The sender is in column 0, and the receiver in column width() + 1.
fn Columns.column_of(self, lane: Lane) -> Int {
  from_end = @label_width + 2 * lane.index + 1
  if lane.direction is :data { from_end } else { @width() + 1 - from_end }
}

fn Columns.paint(self, row: Row) -> Text {
  right = @width() + 1
  var cells = List<Char>.filled(right + 1, ' ')
  cells[0] = '│'
  cells[right] = '│'
  match row.line {
    :leaves(lane, label) if lane.direction is :data =>
      draw_line(edit cells[..@column_of(lane) + 1], "├── {label} ", "┐")
    :leaves(lane, label) => draw_line(edit cells[@column_of(lane)..], "┌", " {label} ──┤")
    :lands(lane, :lost, _) => cells[@column_of(lane)] = '×'
    :lands(lane, fate, label) if lane.direction is :data => {
      corner = if fate is :duplicated { "├" } else { "└" }
      draw_line(edit cells[@column_of(lane)..], corner, " {label} ─>│")
    }
    :lands(lane, fate, label) => {
      corner = if fate is :duplicated { "┤" } else { "┘" }
      draw_line(edit cells[..@column_of(lane) + 1], "│<─ {label} ", corner)
    }
    :restart(end) => cells[if end is :sender { 0 } else { right }] = '*'
    :handshake => {
      cells.fill('═')
      cells[0] = '╞'
      cells[right] = '╡'
    }
  }

  for lane in row.waiting { cells[@column_of(lane)] = '│' }
  var text = ""
  for cell in cells { text.push_char(cell) }
  text
}

fn draw_line(edit cells: [Char], start: Str, end: Str) {
  first = start.char_list()
  last = end.char_list()
  cells.fill('─')
  cells[..first.size].copy_from(first)
  cells[cells.size - last.size..].copy_from(last)
}
