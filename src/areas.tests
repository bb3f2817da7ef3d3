// Follows lines and boxes that touch.

pub data Area { left: Int, top: Int, right: Int, bottom: Int }

pub fn Area.touches(self, other: Area) -> Bool {
  @left <= other.right and other.left <= @right and @top <= other.bottom and other.top <= @bottom
}

pub fn connects(take areas: List<Area>, start: Area, end: Area) -> Bool {
  var frontier: List<Area> = [start]
  while frontier.pop() is some(here) {
    if here.touches(end) { return true }
    frontier.extend(areas.filter(area => area.touches(here)))
    areas.retain(area => not area.touches(here))
  }

  false
}
