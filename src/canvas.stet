// Collects SVG shapes. A shape's class names its look in style.html.
import markup
import ./typeset { Style }

const style_sheet: Html = embed "style.html"

pub data Rect { x: Int, y: Int, width: Int, height: Int }

pub type Anchor = start | middle | end

// If the pen is reversed, it writes from right to left, and its start is on the right.
pub data Pen { style: Style, class: Str, anchor: Anchor = :start, is_reversed: Bool = false }

// For the drafter's own words. The program's sentences run left to right whatever names they hold,
// or "passes A but fails B" could be read the wrong way round.
pub fn Pen.directed_by(self, text: Str) -> Pen {
  Pen { ..self, is_reversed: typeset.is_right_to_left(text) }
}

pub type Canvas { shapes: List<Html> }

pub fn Canvas.new() -> Canvas { Canvas { shapes: [] } }

pub fn Canvas.rect(edit self, at: Rect, radius: Int, class: Str) {
  @shapes.push("""
    <rect class="{class}" x="{at.x}" y="{at.y}" width="{at.width}" height="{at.height}" rx="{radius}"/>

    """)
}

pub fn Canvas.line(edit self, from: (Int, Int), to: (Int, Int), class: Str) {
  @shapes.push("""
    <line class="{class}" x1="{from.0}" y1="{from.1}" x2="{to.0}" y2="{to.1}"/>

    """)
}

// Writes one line below `top`.
pub fn Canvas.text(edit self, text: Str, x: Int, top: Int, pen: Pen) {
  baseline = top + (pen.style.line_height + pen.style.size * 7 / 10) / 2
  var class = "{pen.class} {pen.anchor.name}"
  if pen.style.is_bold { class.add(" bold") }
  if pen.is_reversed { class.add(" reversed") }
  @shapes.push("""
    <text class="{class}" x="{x}" y="{baseline}" font-size="{pen.style.size}">{text}</text>

    """)
}

// Wraps `text` into the column that starts at `left`, and returns the y below its last line.
pub fn Canvas.paragraph(edit self, text: Str, left: Int, top: Int, width: Int, pen: Pen) -> Int {
  x = match pen.anchor {
    :middle => left + width / 2
    :start | :end => if pen.is_reversed == (pen.anchor is :start) { left + width } else { left }
  }

  var y = top
  for line in typeset.wrap(text, pen.style, width) {
    @text(line, x, y, pen)
    y += pen.style.line_height
  }

  y
}

// Puts the shapes of `other` in front, as a group whose origin is at (x, y).
pub fn Canvas.add(edit self, other: Canvas, x: Int, y: Int, class: Str) {
  @shapes.push("""
    <g class="{class}" transform="translate({x} {y})">
    {other.shapes}</g>

    """)
}

pub fn Canvas.svg(self, title: Str, width: Int, height: Int) -> Text {
  document: Html = """
    <svg xmlns="http://www.w3.org/2000/svg" width="{width}" height="{height}" viewBox="0 0 {width} {height}">
    <title>{title}</title>
    {style_sheet}<rect class="paper" width="{width}" height="{height}"/>
    {@shapes}</svg>

    """
  document.xml()
}
