// Composes the page: the verdict, then the two versions in columns, as a bilingual statute has
// them.
import ./canvas { Canvas, Pen, Rect }
import ./comparison { Comparison }
import ./panel { Frame }
import ./provision { Version }
import ./report
import ./rule { Facts }

const margin = 32
const gutter = 20
const card_padding = 20
const min_column_width = 480

const legend = """
  Read each pathway from the top. Boxes in sequence are all required, and branches side by side are
  alternatives. A dashed box is an exception, which lets a case by only if its condition doesn't
  hold. Boxes may have been reordered so that the versions correspond.
  """

const trace_legend = """
  The thick line follows the case. A green box lets it by and a red one doesn't, and a cross marks
  each place where it's stopped.
  """

// `y` is where the next thing goes.
type Page { canvas: Canvas, frame: Frame, column_width: Int, y: Int }

pub fn svg(comparison: Comparison) -> Text {
  provision = comparison.provision
  frame = Frame(provision.labels, comparison.pathways.0, comparison.pathways.1)
  column_width = max(min_column_width, frame.width + 2 * card_padding)
  var page = Page { canvas: Canvas(), frame, column_width, y: margin }

  title = provision.title else "{provision.first.name} · {provision.second.name}"
  page.write(title, Pen { style: :title, class: "title" }.directed_by(title))
  verdict_class = if comparison.agrees() { "good" } else { "bad" }
  page.write(report.verdict(comparison), Pen { style: :heading, class: verdict_class })
  for line in report.reliances(comparison) {
    page.write(line, Pen { style: :prose, class: "reliance" })
  }

  for warning in report.warnings(comparison) {
    page.write(warning, Pen { style: :prose, class: "warning" })
  }

  for line in provision.givens {
    page.write("Given: {line.wording(provision.labels)}", Pen { style: :prose, class: "given" })
  }

  page.add_texts(provision.first, provision.second)
  if comparison.own_case is some(own) and own.difference() is none {
    page.write(report.own_finding(provision, own), Pen { style: :prose, class: "alike" })
  }

  if comparison.agrees() { page.add_pathways(comparison, none) }
  for difference in comparison.pictured.traced {
    heading = match comparison.own_case {
      some(own) if own.facts == difference.facts => report.own_outcome(provision, own)
      else => report.outcome(provision, difference)
    }

    page.write_case(heading, "case", report.facts(provision, difference.facts))
    page.add_pathways(comparison, difference.facts)
  }

  for undrawn in comparison.pictured.undrawn {
    heading = report.undrawn_outcome(provision, undrawn)
    page.write_case(heading, "undrawn", report.facts(provision, undrawn.case.facts))
  }

  note_pen = Pen { style: :prose, class: "note" }
  page.write(legend.replace("\n", " "), note_pen)
  if not comparison.agrees() { page.write(trace_legend.replace("\n", " "), note_pen) }
  page.canvas.svg(title, 2 * (margin + column_width) + gutter, page.y + margin)
}

// Writes a paragraph across both columns.
fn Page.write(edit self, text: Str, pen: Pen) {
  @y = @canvas.paragraph(text, margin, @y, 2 * @column_width + gutter, pen) + 6
}

fn Page.write_case(edit self, heading: Str, class: Str, facts: Str) {
  @write(heading, Pen { style: :heading, class })
  @write(facts, Pen { style: :prose, class: "facts" })
}

// Adds a card for each version, both as tall as `height`, with its contents in front.
fn Page.add_cards(edit self, contents: [Canvas; 2], height: Int) {
  @y += 6
  for column, content in contents {
    x = margin + column * (@column_width + gutter)
    at = Rect { x, y: @y, width: @column_width, height: height + 2 * card_padding }
    @canvas.rect(at, 10, "card")
    @canvas.add(content, x + card_padding, @y + card_padding, "version")
  }

  @y += height + 2 * card_padding + 18
}

fn Page.inner_width(self) -> Int { @column_width - 2 * card_padding }

// Returns the y below the name.
fn Page.write_name(self, edit card: Canvas, version: Version) -> Int {
  pen = Pen { style: :heading, class: "name" }.directed_by(version.name)
  card.paragraph(version.name, 0, 0, @inner_width(), pen)
}

fn Page.add_texts(edit self, first: Version, second: Version) {
  var cards = [Canvas(), Canvas()], height = 0
  for column, version in [first, second] {
    var y = @write_name(edit cards[column], version)
    for text in version.paragraphs {
      pen = Pen { style: :prose, class: "prose" }.directed_by(text)
      y = cards[column].paragraph(text, 0, y + 8, @inner_width(), pen)
    }

    height = max(height, y)
  }

  @add_cards(cards, height)
}

fn Page.add_pathways(edit self, comparison: Comparison, case: Facts?) {
  var cards = [Canvas(), Canvas()]
  below_first = @write_name(edit cards[0], comparison.provision.first)
  top = max(below_first, @write_name(edit cards[1], comparison.provision.second)) + 4
  @frame.draw(edit cards[0], comparison.pathways.0, case, @inner_width() / 2, top)
  @frame.draw(edit cards[1], comparison.pathways.1, case, @inner_width() / 2, top)
  @add_cards(cards, top + @frame.height())
}
