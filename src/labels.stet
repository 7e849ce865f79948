// Puts each town's name beside its dot, within the room that its globe has on the page.
import markup
import ./globe
import ./lettering { Anchor }
import ./svg { Point, px }

// A part of the page, in whole pixels.
pub data Box { left: Int, top: Int, right: Int, bottom: Int }

pub fn Box.holds(self, inner: Box) -> Bool {
  @left <= inner.left and inner.right <= @right and @top <= inner.top and inner.bottom <= @bottom
}

pub fn Box.overlaps(self, other: Box) -> Bool {
  @left < other.right and other.left < @right and @top < other.bottom and other.top < @bottom
}

// Where a globe is on the page. Its towns' names keep to `room`, which has to surround it.
pub data Area { middle: Point, scale: F64, font_size: Int, room: Box }

// `x` and `y` are on the page. A name leads away from the globe's middle, if it can stay on it.
pub type Dot { name: Text, area: Area, x: Int, y: Int, width: Int, best_side: Int }

// `spot` is the town's place on its globe.
pub fn Dot.new(name: Str, area: Area, spot: Point) -> Dot {
  width = lettering.ems(name) * F64(area.font_size)
  stays_on = (spot.x.abs() + width / area.scale).hypot(spot.y) <= globe.radius
  Point { x, y } = area.middle + spot * area.scale
  Dot {
    name,
    area,
    x: whole(x.round()),
    y: whole(y.round()),
    width: whole(width.ceil()),
    best_side: if stays_on == (spot.x >= 0.0) { 1 } else { -1 },
  }
}

fn whole(pixels: F64) -> Int { pixels.to_int() else panic("a length on the page is finite") }

// This leaves a pixel to spare around the drawn dot.
fn Dot.radius(self) -> Int { @area.font_size.ceil_div(3) }

fn Dot.box(self) -> Box {
  Box { left: @x - @radius(), top: @y - @radius(), right: @x + @radius(), bottom: @y + @radius() }
}

// A name is anchored at the point of its box that's by the dot, so it's there in any font.
data Label { box: Box, anchor: Anchor }

// `across` and `down` are -1, 0 or 1. The box is narrowed where it would leave the room.
fn Dot.label(self, across: Int, down: Int) -> Label {
  room = @area.room
  half_line = (@area.font_size * 3).ceil_div(5)
  (x, y) = (@x + across * half_line, @y + down * (@radius() + half_line))
  half_width = min(@width.ceil_div(2), min(x - room.left, room.right - x))
  (anchor, left, right) = match across {
    1 => (Anchor.start, x, min(x + @width, room.right))
    -1 => (Anchor.end, max(x - @width, room.left), x)
    else => (Anchor.middle, x - half_width, x + half_width)
  }

  Label { box: Box { left, top: y - half_line, right, bottom: y + half_line }, anchor }
}

// Of the places where the name is largest, this picks the first that's least in the way.
fn Dot.best_label(self, taken: [Box]) -> Label {
  claim @area.room.holds(result.box)

  side = @best_side
  ways = [(side, 0), (-side, 0), (0, -1), (0, 1), (side, -1), (side, 1), (-side, -1), (-side, 1)]
  ways
      .map(((across, down)) => @label(across, down))
      .filter(label => @area.room.holds(label.box))
      .min_by(label => {
        shortfall = max(@width - (label.box.right - label.box.left), 0)
        (shortfall, taken.count(other => label.box.overlaps(other)))
      })
    else panic("there's always room above a dot")
}

fn Dot.write(self, label: Label) -> Html {
  proved require @area.room.holds(label.box)

  Box { left, top, right, bottom } = label.box
  x = match label.anchor {
    :start => left
    :middle => (left + right) / 2
    :end => right
  }

  size = F64(@area.font_size)
  baseline = px(F64(top + bottom) / 2.0 + size / 3.0)
  lettering.line(@name, F64(x), baseline, label.anchor, size, F64(right - left))
}

// The two globes' names are placed together, since their rooms overlap.
pub fn names(dots: [Dot]) -> Html {
  var taken = dots.map(dot => dot.box()), texts = List<Html>()
  for dot in dots {
    label = dot.best_label(taken)
    texts.push(dot.write(label))
    taken.push(label.box)
  }

  "<g class='names'>{texts}</g>"
}
