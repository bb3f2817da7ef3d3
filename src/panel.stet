// Draws one version's pathway, from its start to its end.
import ./canvas { Canvas, Pen, Rect }
import ./layout { GateBox, box_width }
import ./pathway { Gate, Pathway }
import ./rule { Facts, holds }
import ./typeset { Style }

const padding = 10
const text_width = box_width - 2 * padding
const fact_width = 78  // the room beside a label for "doesn't hold"
const terminal_height = 26
const terminal_width = 96

// The length of wire between a terminal and the nearest bar or box.
const lead = 18

// The measurements that both versions share, so that their boxes and ends line up.
pub type Frame {
  labels: List<Text>,
  heights: List<Int>,
  pub readonly width: Int,
  start: Int,
  end: Int,
}

pub fn Frame.new(labels: [Text], first: Pathway, second: Pathway) -> Frame {
  var heights = List.filled(labels.size, 0)
  for gate in first.gates() + second.gates() {
    var scratch = Canvas()
    label = gate.condition.label
    heights[label] = max(heights[label], write_gate(edit scratch, gate, labels[label]))
  }

  left = layout.extent(first, heights)
  right = layout.extent(second, heights)
  Frame {
    labels,
    heights,
    width: max(left.width, right.width),
    start: -max(left.above, right.above) - lead,
    end: max(left.height + left.below, right.height + right.below) + lead,
  }
}

pub fn Frame.height(self) -> Int { @end - @start + 2 * terminal_height }

// `x` is the pathway's center line. If there's a case, it's traced.
pub fn Frame.draw(self, edit page: Canvas, pathway: Pathway, case: Facts?, x: Int, top: Int) {
  diagram = layout.diagram(pathway, @heights, @start, @end, case)
  var panel = Canvas()

  // Branches share their bars, so the trace is drawn last.
  for wire in diagram.wires.sorted_by(wire => wire.is_traced) {
    class = if wire.is_traced { "wire traced" } else { "wire" }
    panel.line((wire.from.x, wire.from.y), (wire.to.x, wire.to.y), class)
  }

  for box in diagram.boxes {
    draw_box(edit panel, box, @labels[box.gate.condition.label], case)
  }

  outcome: Outcome = match case {
    none => :untraced
    some(facts) => if pathway.is_open(facts) { :passes } else { :fails }
  }

  draw_terminal(edit panel, "Start", @start - terminal_height, "terminal")
  draw_terminal(edit panel, outcome.ending, @end, "terminal ending")
  page.add(panel, x, top + terminal_height - @start, "pathway {outcome.name}")
}

table Outcome | ending: Str {
  untraced    | "Met"
  passes      | "Passes"
  fails       | "Fails"
}

fn draw_terminal(edit panel: Canvas, text: Str, top: Int, class: Str) {
  at = Rect { x: -terminal_width / 2, y: top, width: terminal_width, height: terminal_height }
  panel.rect(at, terminal_height / 2, class)
  text_top = top + (terminal_height - Style.label.line_height) / 2
  panel.text(text, 0, text_top, Pen { style: :label, class: "on-terminal", anchor: :middle })
}

fn draw_box(edit panel: Canvas, box: GateBox, label: Str, case: Facts?) {
  var group = Canvas(), class = "box"
  if box.gate.is_exception { class.add(" exception") }
  if case is some(facts) {
    class.add(if box.gate.is_open(facts) { " open" } else { " closed" })
  }

  if box.is_reached { class.add(" reached") }
  group.rect(Rect { x: 0, y: 0, width: box_width, height: box.height }, 7, class)
  _ = write_gate(edit group, box.gate, label)
  if case is some(facts) {
    fact = if holds(facts, box.gate.condition.label) { "holds" } else { "doesn't hold" }
    fact_class = if box.gate.is_open(facts) { "fact good" } else { "fact bad" }
    group.text(fact, box_width - padding, padding, Pen {
      style: :label,
      class: fact_class,
      anchor: :end,
    })

    if box.is_reached and not box.gate.is_open(facts) { draw_stop_sign(edit group) }
  }

  panel.add(group, box.top.x - box_width / 2, box.top.y, "gate")
}

// It sits where the wire meets the box, and shows the stop without relying on color.
fn draw_stop_sign(edit group: Canvas) {
  x = box_width / 2
  group.rect(Rect { x: x - 9, y: -9, width: 18, height: 18 }, 9, "stop")
  group.line((x - 4, -4), (x + 4, 4), "cross")
  group.line((x - 4, 4), (x + 4, -4), "cross")
}

// Writes what's in a gate's box, and returns the height that the box needs.
fn write_gate(edit group: Canvas, gate: Gate, label: Str) -> Int {
  label_pen = Pen { style: :label, class: "label" }
  var y = group.paragraph(label, padding, padding, text_width - fact_width, label_pen) + 5
  if gate.is_exception {
    warning_pen = Pen { style: :label, class: "warning", anchor: :middle }
    y = group.paragraph("MUST NOT HOLD", padding, y, text_width, warning_pen) + 1
  }

  wording_pen = Pen { style: :wording, class: "wording", anchor: :middle }
  wording = gate.condition.wording
  group.paragraph(wording, padding, y, text_width, wording_pen.directed_by(wording)) + padding
}
