// Reads a picture as a viewer would show it: where each shape ends up, and how it's styled.
import html
import ./areas { Area }

// `around` has the classes of the groups that it's in, and `origin` is where they've moved it.
pub data Element {
  tag: Text,
  classes: List<Text>,
  around: List<Text>,
  origin: (Int, Int),
  attributes: Map<Text, Text>,
  text: Text,
  children: List<Element> = [],
}

// A selector is a tag or some classes, and may come after the class of a group around them.
data StyleRule { inside: Text?, selector: Text, settings: Map<Text, Text> }

pub data View { page: Element, rules: List<StyleRule> }

// The picture has a tag or a style rule on each line.
pub fn view(svg: Str) -> View {
  (head, some(body)) = svg.cut_text("</style>") else panic("a picture has a style sheet")
  rules = head.lines().filter(line => line.ends_with("}")).map(style_rule)
  var open: List<Element> = [element(head.lines()[0], [], (0, 0))]
  for line in body.lines() {
    if line == "" or line == "</svg>" { continue }
    if line == "</g>" {
      group = open.pop() else panic("a group was opened")
      open[open.size - 1].children.push(group)
    } else {
      outer = open[open.size - 1]
      next = element(line, outer.around + outer.classes, outer.origin)
      if next.tag == "g" { open.push(next) } else { open[open.size - 1].children.push(next) }
    }
  }

  [page] = open else panic("every group is closed")
  View { page, rules }
}

fn element(line: Str, around: [Text], origin: (Int, Int)) -> Element {
  (opening, some(rest)) = line.cut('>') else panic("a tag is closed")
  var attributes = Map<Text, Text>()
  for pair in opening.split('"').list().chunks(2) {
    if pair is [name, value] { attributes[name.words().last() else ""] = value }
  }

  shift = (attributes.get("transform=") else "0 0").trim_prefix("translate(").trim_suffix(")")
  [dx, dy] = shift.words().map(number) else panic("a shift has two numbers")
  Element {
    tag: opening.cut(' ').0[1..],
    classes: (attributes.get("class=") else "").words().map(class => Text(class)),
    around,
    origin: (origin.0 + dx, origin.1 + dy),
    attributes,
    text: html.unescape(rest.trim_suffix("</text>")),
  }
}

fn number(text: Str) -> Int { text.to_int() else panic("expected a number") }

pub fn Element.number(self, name: Str) -> Int { number(@attributes.get("{name}=") else "") }

// Where a line or a rectangle is on the page.
pub fn Element.area(self) -> Area {
  (x, y) = @origin
  if @tag == "line" {
    (x1, y1, x2, y2) = (@number("x1"), @number("y1"), @number("x2"), @number("y2"))
    Area {
      left: x + min(x1, x2),
      top: y + min(y1, y2),
      right: x + max(x1, x2),
      bottom: y + max(y1, y2),
    }
  } else {
    (left, top) = (x + @number("x"), y + @number("y"))
    Area { left, top, right: left + @number("width"), bottom: top + @number("height") }
  }
}

// Everything inside it that has the class, in the order that it's painted.
pub fn Element.all(self, class: Str) -> List<Element> {
  @children.flat_map(child => if child.classes.has(class) { [child] } else { child.all(class) })
}

pub fn Element.one(self, class: Str) -> Element {
  [found] = @all(class) else panic("expected just one {class}")
  found
}

pub fn Element.lines(self, class: Str) -> List<Text> { @all(class).map(line => line.text) }

fn style_rule(line: Str) -> StyleRule {
  (selectors, some(block)) = line.trim_suffix("}").cut('{') else panic("a rule has a block")
  settings = Map.of(block.split(';').list(), setting => {
    (name, value) = setting.cut(':')
    (Text(name.trim()), Text((value else "").trim()))
  })

  match selectors.words().list()[..] {
    [selector] => StyleRule { inside: none, selector, settings }
    [outer, selector] => StyleRule { inside: Text(outer.trim_prefix(".")), selector, settings }
    else => panic("this selector is too long for the tests to read")
  }
}

fn StyleRule.applies_to(self, element: Element) -> Bool {
  if @inside is some(class) and not element.around.has(class) { return false }
  parts = @selector.split('.').list()
  (parts[0] == "" or parts[0] == element.tag) and parts[1..].all(part => element.classes.has(part))
}

// The rule that names the most classes wins, and then the later one.
pub fn View.style(self, element: Element, name: Str) -> Text? {
  rules = @rules.filter(rule => rule.settings.has(name) and rule.applies_to(element))
  ranked =
    rules.sorted_by(rule => rule.selector.count(".") + if rule.inside is none { 0 } else { 1 })
  Text(try (try ranked.last()).settings.get(name))
}

pub type Hue = green | red | neither

pub fn View.hue(self, element: Element, name: Str) -> Hue {
  color = @style(element, name) else return :neither
  rgb = color.trim_prefix("#").parse_digits(16) else panic("a color is written as #rrggbb")
  (red, green, blue) = (rgb >> 16, (rgb >> 8) & 0xff, rgb & 0xff)
  if green > max(red, blue) { :green } else if red > max(green, blue) { :red } else { :neither }
}
