// An SVG picture of the machine from above, beside the cord that it makes.
import colors
import io
import vectors { vec2 }
import ./cord { Cord, fan_slices }
import ./layout { Point }
import ./machine { Machine }
import ./paths { Paths, samples_per_step }
import ./plan { Plan }
import ./slice { thickness }
import ./strands
import ./svg { Frame, Svg, ink }

// Sizes are in pixels, and scales in pixels to the millimeter.
const margin = 30.0
const line_height = 22.0
const min_width = 560.0
const plate_scale = 16.0
const cord_scale = 10.0
const roller_height = 44.0
const fan_height = 150.0

const brass = colors.rgb(222, 200, 150)
const steel = colors.rgb(168, 174, 180)
const green = colors.rgb(72, 170, 96)
const paper = colors.rgb(246, 241, 231)

pub fn draw(machine: Machine, cord: Cord, caption: [Str], write: fn([u8]) fails io.Error) {
  (low, high) = bounds(machine.plan)
  size = high - low
  top = margin + line_height * F64(caption.size + 1)
  plate = Frame { low, corner: vec2(margin, top), scale: plate_scale }
  front = Frame { low, corner: vec2(2.0 * margin + size.x * plate_scale, top), scale: cord_scale }
  heights =
    slice_heights(cord.slice_count() - fan_slices, machine.plan.takeup, top + roller_height / 2.0)
  width = max(min_width, front.place(high).x + margin)
  height = max(plate.place(high).y, heights[heights.size - 1] + margin) + margin

  write(svg.opening(width, height))
  var page = Svg()
  page.rectangle(vec2(0.0, 0.0), vec2(width, height), 0.0, paper)
  for index, line in caption {
    page.caption(vec2(margin, margin + line_height * F64(index)), line)
  }

  page.caption(vec2(margin, top - line_height), "green switches pass, and gray ones keep")
  draw_plate(edit page, machine, plate)
  page.print(write)
  strands.paint(cord, machine.plan.colors, heights, front, write)
  draw_bobbins(edit page, machine.plan, cord, heights[heights.size - 1], front)
  page.rectangle(front.corner, vec2(size.x * cord_scale, roller_height), 8.0, steel)
  page.label(front.corner + vec2(size.x * cord_scale, roller_height).scale(0.5), 13, ink, "take-up")
  page.print(write)
  write(svg.closing)
}

// The corners of a box around the wheels and their bobbins.
fn bounds(plan: Plan) -> (Point, Point) {
  var low = plan.layout.wheels[0].disc.center, high = low
  for wheel in plan.layout.wheels {
    (center, reach) = (wheel.disc.center, wheel.disc.radius() + thickness)
    low = vec2(min(low.x, center.x - reach), min(low.y, center.y - reach))
    high = vec2(max(high.x, center.x + reach), max(high.y, center.y + reach))
  }

  (low, high)
}

fn draw_plate(edit page: Svg, machine: Machine, frame: Frame) {
  (plan, layout) = (machine.plan, machine.plan.layout)
  for index, wheel in layout.wheels {
    center = frame.place(wheel.disc.center)
    page.circle(center, wheel.disc.radius() * frame.scale, brass)
    page.label(
      center,
      16,
      ink,
      "{layout.names.at(index)} {if wheel.turn is :clockwise { "↻" } else { "↺" }}",
    )
  }

  for index, mesh in layout.meshes {
    color = if plan.switches[index] is :pass { green } else { steel }
    page.circle(frame.place(layout.point(mesh.meeting.left, mesh.lag)), 15.0, color)
  }

  draw_tracks(edit page, machine, frame)
  for n in 0..layout.notch_count() {
    (wheel, point) = (layout.wheel_of(u32(n)), layout.point(u32(n), 0.0))
    page.circle(frame.place(point), 6.0, paper)
    inside = point.mix(wheel.disc.center, 1.45 / wheel.disc.radius())
    page.label(frame.place(inside), 11, ink, "{n - wheel.first_notch + 1}")
  }

  for bobbin, start in plan.starts {
    (point, color) = (frame.place(layout.point(start, 0.0)), plan.colors[bobbin])
    page.circle(point, 11.0, color)
    page.label(point, 11, if color.to_oklab().0 > 0.65 { ink } else { paper }, "{bobbin + 1}")
  }
}

// A track that's in use has the color of its first bobbin.
fn draw_tracks(edit page: Svg, machine: Machine, frame: Frame) {
  paths = Paths(machine.plan)
  var drawn = Set<u32>()
  for bobbin, start in machine.plan.starts {
    track = machine.tracks.seats[start].track
    if drawn.has(track) { continue }
    drawn.add(track)
    points = machine.tracks.cycles[track].flat_map(notch => {
      List.filled_by(samples_per_step, sample => frame.place(paths.on_way_to(notch, sample)))
    })

    page.outline(points, 6.0, ink)
    page.outline(points, 4.0, machine.plan.colors[bobbin])
  }
}

// The roller sets the slices' spacing, and the fan down to the bobbins opens out from that.
fn slice_heights(count: Size, takeup: Int, top: F64) -> List<F64> {
  spacing = F64(takeup) * cord_scale / F64(samples_per_step)
  List.filled_by(count, at => {
    into_fan = F64(max(0, at + 1 + fan_slices - count)) / F64(fan_slices)
    top + spacing * F64(at) + fan_height * into_fan * into_fan
  })
}

// The bobbins hang at the foot of the cord, and are painted from the back to the front.
fn draw_bobbins(edit page: Svg, plan: Plan, cord: Cord, foot: F64, frame: Frame) {
  last = cord.slice(cord.slice_count() - 1)
  for bobbin in List.filled_by(last.count, i => i).sorted_by(i => last.at(i).y) {
    corner = vec2(frame.place(last.at(bobbin)).x - 11.0, foot - 4.0)
    page.rectangle(corner, vec2(22.0, 34.0), 5.0, plan.colors[bobbin])
  }
}
