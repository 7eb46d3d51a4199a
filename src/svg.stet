// The few SVG shapes that the picture is made of. Filled shapes have a thin dark edge.
import colors { Color }
import io
import markup
import ./layout { Point }

pub const ink = colors.rgb(43, 38, 33)

// Puts the plate's point `low` at a corner of the picture.
pub data Frame { low: Point, corner: Point, scale: F64 }

pub fn Frame.place(self, point: Point) -> Point { @corner + (point - @low).scale(@scale) }
pub inline fn Frame.place_x(self, x: F64) -> F64 { @corner.x + (x - @low.x) * @scale }

// The shapes go between these.
pub fn opening(width: F64, height: F64) -> Text {
  "<svg xmlns='http://www.w3.org/2000/svg' width='{short(width)}' height='{short(height)}' viewBox='0 0 {short(width)} {short(height)}' font-family='sans-serif' stroke-linejoin='round'>\n"
}

pub const closing: Str = "</svg>\n"

// The shapes that have been drawn and not yet printed.
pub type Svg { elements: List<Html> }

pub fn Svg.new() -> Svg { Svg { elements: [] } }

// A closed line through the points.
pub fn Svg.outline(edit self, points: [Point], width: F64, color: Color) {
  @elements.push(
    "<polygon points='{points.map(pair).join(" ")}' fill='none' stroke='{color}' stroke-width='{short(width)}'/>\n"
  )
}

pub fn Svg.circle(edit self, center: Point, radius: F64, color: Color) {
  @elements.push(
    "<circle cx='{short(center.x)}' cy='{short(center.y)}' r='{short(radius)}' fill='{color}' stroke='{ink}'/>\n"
  )
}

pub fn Svg.rectangle(edit self, corner: Point, size: Point, rounding: F64, color: Color) {
  @elements.push(
    "<rect x='{short(corner.x)}' y='{short(corner.y)}' width='{short(size.x)}' height='{short(size.y)}' rx='{short(rounding)}' fill='{color}' stroke='{ink}'/>\n"
  )
}

// Text that's centered on a point.
pub fn Svg.label(edit self, center: Point, size: Int, color: Color, text: Str) {
  @elements.push(
    "<text x='{short(center.x)}' y='{short(center.y)}' dy='0.35em' font-size='{size}' text-anchor='middle' fill='{color}'>{text}</text>\n"
  )
}

// Text that starts at a point.
pub fn Svg.caption(edit self, start: Point, text: Str) {
  @elements.push(
    "<text x='{short(start.x)}' y='{short(start.y)}' font-size='15' fill='{ink}'>{text}</text>\n"
  )
}

pub fn Svg.print(edit self, write: fn([u8]) fails io.Error) {
  for element in @elements { write(element.text()) }
  @elements.clear()
}

pub fn short(n: F64) -> F64 { n.round_to(1) }
fn pair(point: Point) -> Text { "{short(point.x)},{short(point.y)}" }
