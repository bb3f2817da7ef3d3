// Draws one version's pathway, from its start to its end.
import ./canvas { Canvas, Pen, Rect }
import ./layout { GateBox, box_width }
import ./pathway { Gate, Pathway }
import ./typeset { Style }

const padding = 10
const text_width = box_width - 2 * padding
const terminal_height = 26
const terminal_width = 96

// The length of wire between a terminal and the nearest bar or box.
const lead = 18

// The measurements that both versions share, so that their boxes and ends line up.
pub type Frame {
  labels: List<Text>,
  heights: List<Int>,
  pub readonly width: Int,
  start: Int,
  end: Int,
}

pub fn Frame.new(labels: [Text], first: Pathway, second: Pathway) -> Frame {
  var heights = List.filled(labels.size, 0)
  for gate in first.gates() + second.gates() {
    var scratch = Canvas()
    label = gate.condition.label
    heights[label] = max(heights[label], write_gate(edit scratch, gate, labels[label]))
  }

  left = layout.extent(first, heights)
  right = layout.extent(second, heights)
  Frame {
    labels,
    heights,
    width: max(left.width, right.width),
    start: -max(left.above, right.above) - lead,
    end: max(left.height + left.below, right.height + right.below) + lead,
  }
}

pub fn Frame.height(self) -> Int { @end - @start + 2 * terminal_height }

// `x` is the pathway's center line.
pub fn Frame.draw(self, edit page: Canvas, pathway: Pathway, x: Int, top: Int) {
  diagram = layout.diagram(pathway, @heights, @start, @end)
  var panel = Canvas()
  for wire in diagram.wires {
    panel.line((wire.from.x, wire.from.y), (wire.to.x, wire.to.y), "wire")
  }

  for box in diagram.boxes { draw_box(edit panel, box, @labels[box.gate.condition.label]) }
  draw_terminal(edit panel, "Start", @start - terminal_height, "terminal")
  draw_terminal(edit panel, "Met", @end, "terminal")
  page.add(panel, x, top + terminal_height - @start, "pathway")
}

fn draw_terminal(edit panel: Canvas, text: Str, top: Int, class: Str) {
  at = Rect { x: -terminal_width / 2, y: top, width: terminal_width, height: terminal_height }
  panel.rect(at, terminal_height / 2, class)
  text_top = top + (terminal_height - Style.label.line_height) / 2
  panel.text(text, 0, text_top, Pen { style: :label, class: "on-terminal", anchor: :middle })
}

fn draw_box(edit panel: Canvas, box: GateBox, label: Str) {
  var group = Canvas()
  class = if box.gate.is_exception { "box exception" } else { "box" }
  group.rect(Rect { x: 0, y: 0, width: box_width, height: box.height }, 7, class)
  _ = write_gate(edit group, box.gate, label)
  panel.add(group, box.top.x - box_width / 2, box.top.y, "gate")
}

// Writes what's in a gate's box, and returns the height that the box needs.
fn write_gate(edit group: Canvas, gate: Gate, label: Str) -> Int {
  label_pen = Pen { style: :label, class: "label", anchor: :middle }
  var y = group.paragraph(label, padding, padding, text_width, label_pen) + 3
  if gate.is_exception {
    y = group.paragraph("MUST NOT HOLD", padding, y, text_width, Pen {
      ..label_pen,
      class: "warning",
    }) + 1
  }

  wording_pen = Pen { style: :wording, class: "wording", anchor: :middle }
  group.paragraph(gate.condition.wording, padding, y, text_width, wording_pen) + padding
}
