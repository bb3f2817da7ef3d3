// Gives a pathway's gates and wires their places. It flows from top to bottom, and is centered on
// x = 0 with its first boxes at y = 0.
import ./pathway { Gate, Pathway }

pub const box_width = 216
const branch_gap = 24

// The space for each horizontal wire at which a choice splits or joins.
const bar_gap = 15

// This has room for two bars, so the rows of two versions usually line up however they're grouped.
const step_gap = 3 * bar_gap

pub data Point { x: Int, y: Int }

// A wire is either horizontal or vertical.
pub data Wire { from: Point, to: Point }

// `top` is the middle of the box's upper edge.
pub data GateBox { gate: Gate, top: Point, height: Int }

pub data Diagram { boxes: List<GateBox>, wires: List<Wire> }

// `height` runs from the first boxes to the last, and the margins hold the bars beyond those.
pub data Extent { width: Int, height: Int, above: Int = 0, below: Int = 0 }

// `heights` has the height of each label's boxes.
pub fn extent(pathway: Pathway, heights: [Int]) -> Extent {
  match pathway {
    :gate(gate) => Extent { width: box_width, height: heights[gate.condition.label] }
    :sequence(steps) => {
      var whole = extent(steps[0], heights)
      for step in steps[1..] {
        next = extent(step, heights)
        whole.width = max(whole.width, next.width)
        whole.height += gap_between(whole, next) + next.height
        whole.below = next.below
      }

      whole
    }
    :choice(branches) => {
      var whole = Extent { width: -branch_gap, height: 0 }
      for branch in branches {
        next = extent(branch, heights)
        whole.width += branch_gap + next.width
        whole.height = max(whole.height, next.height)
        whole.above = max(whole.above, next.above + bar_gap)
        whole.below = max(whole.below, next.below + bar_gap)
      }

      whole
    }
  }
}

fn gap_between(upper: Extent, lower: Extent) -> Int {
  max(step_gap, upper.below + bar_gap + lower.above)
}

// The wires run from `start` down to `end`, which have to be beyond the pathway's extent.
pub fn diagram(pathway: Pathway, heights: [Int], start: Int, end: Int) -> Diagram {
  var drawing = Diagram { boxes: [], wires: [] }
  drawing.place(pathway, heights, Slot { x: 0, start, top: 0, end })
  drawing
}

// A part's wire comes in at `start` and leaves at `end`, and its first boxes are at `top`.
data Slot { x: Int, start: Int, top: Int, end: Int }

fn Diagram.place(edit self, pathway: Pathway, heights: [Int], slot: Slot) {
  match pathway {
    :gate(gate) => {
      height = heights[gate.condition.label]
      @down(slot.x, slot.start, slot.top)
      @boxes.push(GateBox { gate, top: Point { x: slot.x, y: slot.top }, height })
      @down(slot.x, slot.top + height, slot.end)
    }
    :sequence(steps) => @place_steps(steps, heights, slot)
    :choice(branches) => @place_branches(branches, heights, slot, extent(pathway, heights))
  }
}

fn Diagram.place_steps(edit self, steps: [Pathway], heights: [Int], slot: Slot) {
  extents = steps.map(step => extent(step, heights))
  var start = slot.start, top = slot.top
  for at, step in steps {
    bottom = top + extents[at].height
    end = if at == steps.size - 1 { slot.end } else { bottom + extents[at].below }
    @place(step, heights, Slot { x: slot.x, start, top, end })
    start = end
    if extents.get(at + 1) is some(next) { top = bottom + gap_between(extents[at], next) }
  }
}

fn Diagram.place_branches(
  edit self,
  branches: [Pathway],
  heights: [Int],
  slot: Slot,
  whole: Extent,
) {
  split = slot.top - whole.above
  join = slot.top + whole.height + whole.below
  @down(slot.x, slot.start, split)
  var left = slot.x - whole.width / 2
  for branch in branches {
    width = extent(branch, heights).width
    x = left + width / 2
    @across(split, slot.x, x)
    @place(branch, heights, Slot { x, start: split, top: slot.top, end: join })
    @across(join, x, slot.x)
    left += width + branch_gap
  }

  @down(slot.x, join, slot.end)
}

fn Diagram.down(edit self, x: Int, from: Int, to: Int) {
  if from != to {
    @wires.push(Wire { from: Point { x, y: from }, to: Point { x, y: to } })
  }
}

fn Diagram.across(edit self, y: Int, from: Int, to: Int) {
  if from != to {
    @wires.push(Wire { from: Point { x: from, y }, to: Point { x: to, y } })
  }
}
