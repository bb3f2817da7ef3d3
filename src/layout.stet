// Gives a pathway's gates and wires their places. It flows from top to bottom, and is centered on
// x = 0 with its first boxes at y = 0.
import ./pathway { Gate, Pathway }
import ./rule { Facts }

pub const box_width = 216
const branch_gap = 24

// The space for each horizontal wire at which a choice splits or joins.
const bar_gap = 15

// This has room for two bars, so the rows of two versions usually line up however they're grouped.
const step_gap = 3 * bar_gap

pub data Point { x: Int, y: Int }

// A wire is either horizontal or vertical.
pub data Wire { from: Point, to: Point, is_traced: Bool }

// `top` is the middle of the box's upper edge.
pub data GateBox { gate: Gate, top: Point, height: Int, is_reached: Bool }

pub data Diagram { boxes: List<GateBox>, wires: List<Wire> }

// `height` runs from the first boxes to the last, and the margins hold the bars beyond those.
pub data Extent { width: Int, height: Int, above: Int = 0, below: Int = 0 }

// `heights` has the height of each label's boxes.
pub fn extent(pathway: Pathway, heights: [Int]) -> Extent {
  match pathway {
    :gate(gate) => Extent { width: box_width, height: heights[gate.condition.label] }
    :sequence(steps) => {
      var whole = extent(steps[0], heights)
      for step in steps[1..] {
        next = extent(step, heights)
        whole.width = max(whole.width, next.width)
        whole.height += gap_between(whole, next) + next.height
        whole.below = next.below
      }

      whole
    }
    :choice(branches) => {
      var whole = Extent { width: -branch_gap, height: 0 }
      for branch in branches {
        next = extent(branch, heights)
        whole.width += branch_gap + next.width
        whole.height = max(whole.height, next.height)
        whole.above = max(whole.above, next.above + bar_gap)
        whole.below = max(whole.below, next.below + bar_gap)
      }

      whole
    }
  }
}

fn gap_between(upper: Extent, lower: Extent) -> Int {
  max(step_gap, upper.below + bar_gap + lower.above)
}

// The wires run from `start` down to `end`, which have to be beyond the pathway's extent. If
// there's a case, the wires that it follows are marked.
pub fn diagram(
  pathway: Pathway,
  heights: [Int],
  start: Int,
  end: Int,
  case: Facts? = none,
) -> Diagram {
  var drawing = Diagram { boxes: [], wires: [] }
  drawing.place(pathway, heights, Slot { x: 0, start, top: 0, end, case })
  drawing
}

// A part's wire comes in at `start` and leaves at `end`, and its first boxes are at `top`. `case`
// is the traced case, if it comes this way.
data Slot { x: Int, start: Int, top: Int, end: Int, case: Facts? }

fn gets_through(case: Facts?, pathway: Pathway) -> Bool {
  case is some(facts) and pathway.is_open(facts)
}

fn Diagram.place(edit self, pathway: Pathway, heights: [Int], slot: Slot) {
  match pathway {
    :gate(gate) => {
      height = heights[gate.condition.label]
      is_reached = slot.case is not none
      @down(slot.x, slot.start, slot.top, is_reached)
      @boxes.push(GateBox { gate, top: Point { x: slot.x, y: slot.top }, height, is_reached })
      @down(slot.x, slot.top + height, slot.end, gets_through(slot.case, pathway))
    }
    :sequence(steps) => @place_steps(steps, heights, slot)
    :choice(branches) => @place_branches(branches, heights, slot, extent(pathway, heights))
  }
}

fn Diagram.place_steps(edit self, steps: [Pathway], heights: [Int], slot: Slot) {
  extents = steps.map(step => extent(step, heights))
  var start = slot.start, top = slot.top, case = slot.case
  for at, step in steps {
    bottom = top + extents[at].height
    end = if at == steps.size - 1 { slot.end } else { bottom + extents[at].below }
    @place(step, heights, Slot { x: slot.x, start, top, end, case })
    start = end
    if extents.get(at + 1) is some(next) { top = bottom + gap_between(extents[at], next) }
    if not gets_through(case, step) { case = none }
  }
}

// A case takes the first open branch. If there's none it tries them all, to show where each stops.
fn Diagram.place_branches(
  edit self,
  branches: [Pathway],
  heights: [Int],
  slot: Slot,
  whole: Extent,
) {
  split = slot.top - whole.above
  join = slot.top + whole.height + whole.below
  taken = branches.find_where(branch => gets_through(slot.case, branch))
  @down(slot.x, slot.start, split, slot.case is not none)
  var left = slot.x - whole.width / 2
  for at, branch in branches {
    width = extent(branch, heights).width
    x = left + width / 2
    case = if taken is none or taken == at { slot.case } else { none }
    @across(split, slot.x, x, case is not none)
    @place(branch, heights, Slot { x, start: split, top: slot.top, end: join, case })
    @across(join, x, slot.x, taken == at)
    left += width + branch_gap
  }

  @down(slot.x, join, slot.end, taken is not none)
}

fn Diagram.down(edit self, x: Int, from: Int, to: Int, is_traced: Bool) {
  if from == to { return }
  @wires.push(Wire { from: Point { x, y: from }, to: Point { x, y: to }, is_traced })
}

fn Diagram.across(edit self, y: Int, from: Int, to: Int, is_traced: Bool) {
  if from == to { return }
  @wires.push(Wire { from: Point { x: from, y }, to: Point { x: to, y }, is_traced })
}
