import vectors { vec2 }
import ./cord { shape }
import ./groups { groups_of }
import ./layout { Point }
import ./machine { Machine }
import ./samples { maypole, plait }
import ./test_machines { Wide, machine_of, random_machine, varied_machine }

data PlainPiece { points: List<Point>, depth: F64, color: Color }

// The plain version lists every piece of every slice, and sorts them all.
fn plain_painting(cord: Cord, yarns: [Color], heights: [F64], frame: Frame) -> Text {
  slices = List.filled_by(heights.size, at => cord.slice(fan_slices + at))
  var pieces = List<PlainPiece>(), text = ""
  for at in 0..slices.size - 2 by 2 {
    rows = List.filled_by(6, i => (at - 2 + i).clamp(0, slices.size - 1))
    for bobbin, yarn in yarns {
      pieces.push(PlainPiece {
        points: rows.map(i => vec2(frame.place(slices[i].at(bobbin)).x, heights[i])),
        depth: slices[at + 1].at(bobbin).y,
        color: plain_shade(yarn, slices[at + 1], bobbin),
      })
    }
  }

  width = 0.85 * thickness * frame.scale
  for piece in pieces.sorted_by(piece => piece.depth) {
    text.add(plain_line(piece.points[1..5], width + 1.0, ink))
    text.add(plain_line(piece.points, width - 1.5, piece.color))
  }

  text
}

fn plain_line(points: [Point], width: F64, color: Color) -> Text {
  pairs = points.map(point => "{short(point.x)},{short(point.y)}").join(" ")
  "<path d='M{pairs}' fill='none' stroke='{color}' stroke-width='{short(width)}'/>\n"
}

fn plain_shade(color: Color, slice: Points, bobbin: Size) -> Color {
  var cover = 0.0
  for other in 0..slice.count {
    offset = (slice.at(other) - slice.at(bobbin)).scale(1.0 / thickness)
    cover += max(0.0, 1.0 - offset.x.abs() / 1.6) * offset.y.clamp(0.0, 1.0)
  }

  light = 1.0 - 0.3 * min(cover, 1.5)
  (lightness, a, b) = color.to_oklab()
  colors.oklab(lightness * light, a * light, b * light)
}

fn expect_plain_painting(machine: Machine, steps: Size, rounds: Size, scale: F64) {
  cord = shape(machine, groups_of(machine), steps, rounds)
  heights = List.filled_by(cord.slice_count() - fan_slices, at => scale * F64(at) / 7.0)
  frame = Frame { low: vec2(-9.0, 0.0), corner: vec2(30.0 * scale, 0.0), scale: 10.0 }
  var text = ""
  paint(cord, machine.plan.colors, heights, frame, bytes => text.add(bytes.utf8_lossy()), 7)
  expect text == plain_painting(cord, machine.plan.colors, heights, frame)
}

test "the strands are painted as the plain version paints them" {
  set_time_limit(120s)
  seed = each(0..12)
  expect_plain_painting(random_machine(u64(seed)), seed, seed % 3, [1.0, -1.0, 1e10][seed / 4])
}

test "a folded cord is painted as the plain version paints it" {
  set_time_limit(120s)
  expect_plain_painting(machine_of(each(plait, maypole)), 25, each(0, 2), 1.0)
}

test "a larger machine's cord, in several colors, is painted as the plain version paints it" {
  set_time_limit(120s)
  seed = each(0..6)
  expect_plain_painting(varied_machine(u64(seed), 9), 3 * seed, 4, 1.0)
}

test "a wide cord is painted as the plain version paints it" {
  set_time_limit(120s)
  expect_plain_painting(each(Wide.round, Wide.flat).machine(), 13, 2, 1.0)
}

test "a number's text is the same as in the rest of the picture" (hundredths: i32) {
  n = F64(hundredths) / 100.0
  text = short_text(n)
  expect text.bytes[..text.size].utf8_lossy() == "{short(n)}"
}
