// An SVG picture of the machine from above, beside the cord that it makes.
import colors { Color }
import vectors { vec2 }
import ./cord { fan_slices }
import ./layout { Point }
import ./machine { Machine }
import ./paths { Paths, samples_per_step }
import ./plan { Plan }
import ./slice { Points, thickness }
import ./svg { Svg, ink }

// Sizes are in pixels, and scales in pixels to the millimeter.
const margin = 30.0
const line_height = 22.0
const min_width = 560.0
const plate_scale = 16.0
const cord_scale = 10.0
const roller_height = 44.0
const fan_height = 150.0

const brass = colors.rgb(222, 200, 150)
const steel = colors.rgb(168, 174, 180)
const green = colors.rgb(72, 170, 96)
const paper = colors.rgb(246, 241, 231)

pub fn draw(machine: Machine, slices: [Points], caption: [Str]) -> Text {
  (low, high) = bounds(machine.plan)
  size = high - low
  top = margin + line_height * F64(caption.size + 1)
  plate = Frame { low, corner: vec2(margin, top), scale: plate_scale }
  front = Frame { low, corner: vec2(2.0 * margin + size.x * plate_scale, top), scale: cord_scale }
  heights = slice_heights(slices.size - fan_slices, machine.plan.takeup, top + roller_height / 2.0)
  width = max(min_width, front.place(high).x + margin)
  height = max(plate.place(high).y, heights[heights.size - 1] + margin) + margin

  var page = Svg()
  page.rectangle(vec2(0.0, 0.0), vec2(width, height), 0.0, paper)
  for index, line in caption {
    page.caption(vec2(margin, margin + line_height * F64(index)), line)
  }

  page.caption(vec2(margin, top - line_height), "green switches pass, and gray ones keep")
  draw_plate(edit page, machine, plate)
  draw_cord(edit page, machine.plan, slices[fan_slices..], heights, front)
  page.rectangle(front.corner, vec2(size.x * cord_scale, roller_height), 8.0, steel)
  page.label(front.corner + vec2(size.x * cord_scale, roller_height).scale(0.5), 13, ink, "take-up")
  page.finish(width, height)
}

// Puts the plate's point `low` at a corner of the picture.
data Frame { low: Point, corner: Point, scale: F64 }

fn Frame.place(self, point: Point) -> Point { @corner + (point - @low).scale(@scale) }

// The corners of a box around the wheels and their bobbins.
fn bounds(plan: Plan) -> (Point, Point) {
  var low = plan.layout.wheels[0].disc.center, high = low
  for wheel in plan.layout.wheels {
    (center, reach) = (wheel.disc.center, wheel.disc.radius() + thickness)
    low = vec2(min(low.x, center.x - reach), min(low.y, center.y - reach))
    high = vec2(max(high.x, center.x + reach), max(high.y, center.y + reach))
  }

  (low, high)
}

fn draw_plate(edit page: Svg, machine: Machine, frame: Frame) {
  (plan, layout) = (machine.plan, machine.plan.layout)
  for wheel in layout.wheels {
    center = frame.place(wheel.disc.center)
    page.circle(center, wheel.disc.radius() * frame.scale, brass)
    page.label(
      center,
      16,
      ink,
      "{wheel.disc.name} {if wheel.turn is :clockwise { "↻" } else { "↺" }}",
    )
  }

  for index, mesh in layout.meshes {
    color = if plan.switches[index] is :pass { green } else { steel }
    page.circle(frame.place(layout.point(mesh.meeting.left, mesh.lag)), 15.0, color)
  }

  draw_tracks(edit page, machine, frame)
  for n in 0..layout.notch_count() {
    (wheel, point) = (layout.wheel_of(u32(n)), layout.point(u32(n), 0.0))
    page.circle(frame.place(point), 6.0, paper)
    inside = point.mix(wheel.disc.center, 1.45 / wheel.disc.radius())
    page.label(frame.place(inside), 11, ink, "{n - wheel.first_notch + 1}")
  }

  for bobbin, start in plan.starts {
    (point, color) = (frame.place(layout.point(start, 0.0)), plan.yarns[bobbin].color)
    page.circle(point, 11.0, color)
    page.label(point, 11, if color.to_oklab().0 > 0.65 { ink } else { paper }, "{bobbin + 1}")
  }
}

// A track that's in use has the color of its first bobbin.
fn draw_tracks(edit page: Svg, machine: Machine, frame: Frame) {
  paths = Paths(machine.plan)
  var drawn = Set<u32>()
  for bobbin, start in machine.plan.starts {
    track = machine.tracks.seats[start].track
    if drawn.has(track) { continue }
    drawn.add(track)
    points = machine.tracks.cycles[track].flat_map(notch => {
      List.filled_by(samples_per_step, sample => frame.place(paths.on_way_to(notch, sample)))
    })

    page.outline(points, 6.0, ink)
    page.outline(points, 4.0, machine.plan.yarns[bobbin].color)
  }
}

// The roller sets the slices' spacing, and the fan down to the bobbins opens out from that.
fn slice_heights(count: Size, takeup: Int, top: F64) -> List<F64> {
  spacing = F64(takeup) * cord_scale / F64(samples_per_step)
  List.filled_by(count, at => {
    into_fan = F64(max(0, at + 1 + fan_slices - count)) / F64(fan_slices)
    top + spacing * F64(at) + fan_height * into_fan * into_fan
  })
}

// A short length of one strand. The greater its depth, the nearer it is to the viewer.
data Piece { points: List<Point>, depth: F64, color: Color }

// The pieces are painted from the back to the front, and those at the back are in shadow.
fn draw_cord(edit page: Svg, plan: Plan, slices: [Points], heights: [F64], frame: Frame) {
  var pieces = List<Piece>()
  for at in 0..slices.size - 2 by 2 {
    // Each piece overlaps its neighbors, so that no joint shows.
    span = List.filled_by(6, i => (at - 2 + i).clamp(0, slices.size - 1))
    for bobbin, yarn in plan.yarns {
      pieces.push(Piece {
        points: span.map(i => vec2(frame.place(slices[i].at(bobbin)).x, heights[i])),
        depth: slices[at + 1].at(bobbin).y,
        color: shaded(yarn.color, slices[at + 1], bobbin),
      })
    }
  }

  width = 0.85 * thickness * frame.scale
  for piece in pieces.sorted_by(piece => piece.depth) {
    page.line(piece.points[1..5], width + 1.0, ink)
    page.line(piece.points, width - 1.5, piece.color)
  }

  last = slices[slices.size - 1]
  for bobbin in List.filled_by(last.count, i => i).sorted_by(i => last.at(i).y) {
    corner = vec2(frame.place(last.at(bobbin)).x - 11.0, heights[heights.size - 1] - 4.0)
    page.rectangle(corner, vec2(22.0, 34.0), 5.0, plan.yarns[bobbin].color)
  }
}

// A strand is darker the more that others stand close in front of it.
fn shaded(color: Color, slice: Points, bobbin: Size) -> Color {
  var cover = 0.0
  for other in 0..slice.count {
    offset = (slice.at(other) - slice.at(bobbin)).scale(1.0 / thickness)
    cover += max(0.0, 1.0 - offset.x.abs() / 1.6) * offset.y.clamp(0.0, 1.0)
  }

  light = 1.0 - 0.3 * min(cover, 1.5)
  (lightness, a, b) = color.to_oklab()
  colors.oklab(lightness * light, a * light, b * light)
}
