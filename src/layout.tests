// These tests read a diagram as a person would, by following the lines that touch.
import ./areas { Area, connects }
import ./samples { Sketch, leaf, sketch_cases }
import ./trace { Trace }

const heights: List<Int> = [40, 55, 40, 91, 70]

fn Wire.area(self) -> Area {
  Area {
    left: min(@from.x, @to.x),
    top: min(@from.y, @to.y),
    right: max(@from.x, @to.x),
    bottom: max(@from.y, @to.y),
  }
}

fn GateBox.area(self) -> Area {
  half = box_width / 2
  Area { left: @top.x - half, top: @top.y, right: @top.x + half, bottom: @top.y + @height }
}

fn spot(y: Int) -> Area { Area { left: 0, top: y, right: 0, bottom: y } }

fn ends(sketch: Sketch) -> (Int, Int) {
  whole = extent(pathway.of_rule(sketch.rule()), heights)
  (-whole.above - 10, whole.height + whole.below + 10)
}

test "steps go down, and branches go side by side" {
  route = pathway.of_rule(:all_of([leaf(0), :any_of([leaf(1), leaf(2)])]))
  expect extent(route, heights) == Extent { width: 456, height: 140, below: 15 }
  expect diagram(route, heights, -10, 170).boxes.map(box => (box.top.x, box.top.y))
    == [(0, 0), (-120, 85), (120, 85)]
}

type FewFacts = u32 where it < 32

test "the lines lead through exactly when the rule is met" (sketch: Sketch, facts: FewFacts) {
  (start, end) = ends(sketch)
  drawing = diagram(pathway.of_rule(sketch.rule()), heights, start, end)
  open = drawing.boxes.filter(box => box.gate.is_open(facts)).map(box => box.area())
  expect connects(drawing.wires.map(wire => wire.area()) + open, spot(start), spot(end))
    == sketch.is_true(facts)
}

test "each gate has a box of its own, which nothing crosses" (sketch: Sketch) {
  (start, end) = ends(sketch)
  route = pathway.of_rule(sketch.rule())
  drawing = diagram(route, heights, start, end)
  expect drawing.boxes.map(box => box.gate) == route.gates()

  half = extent(route, heights).width / 2
  for box in drawing.boxes {
    area = box.area()
    inside = Area { ..area, top: area.top + 1, bottom: area.bottom - 1 }
    expect -half <= area.left and area.right <= half and start < area.top and area.bottom < end
    expect drawing.boxes.count(other => other.area().touches(area)) == 1
    expect not drawing.wires.any(wire => wire.area().touches(inside))
  }
}

test "a trace is unbroken, and reaches the end exactly when the case passes" (
  sketch: Sketch,
  facts: FewFacts,
) {
  (start, end) = ends(sketch)
  drawing = diagram(pathway.of_rule(sketch.rule()), heights, start, end, facts)
  wires = drawing.wires.filter(wire => wire.is_traced).map(wire => wire.area())
  passed = drawing.boxes.filter(box => box.is_reached and box.gate.is_open(facts))
  route = wires + passed.map(box => box.area())
  expect connects(route, spot(start), spot(end)) == sketch.is_true(facts)
  expect wires.all(wire => connects(route, spot(start), wire))
  for box in drawing.boxes {
    expect box.is_reached == wires.any(wire => wire.touches(box.area()))
  }

  // A case that passes takes one route, with no dead ends.
  stops = drawing.boxes.count(box => box.is_reached and not box.gate.is_open(facts))
  expect (stops == 0) == sketch.is_true(facts)
}

test "two cases draw the same thick lines exactly when they have the same Trace" (sketch: Sketch) {
  (start, end) = ends(sketch)
  route = pathway.of_rule(sketch.rule())
  traces = List.filled_by(sketch_cases, facts => Trace.of(route, u32(facts)))
  lines = List.filled_by(sketch_cases, facts => {
    diagram(route, heights, start, end, u32(facts)).wires.filter(wire => wire.is_traced)
  })

  expect traces.map(each_trace => traces.find(each_trace)) == lines.map(wires => lines.find(wires))
}
