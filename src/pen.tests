import ./test_machines { machine_of }

test "lanes widen for labels of four digits" {
  yarn = machine_of("wheel A 4\nbobbins red A.1").plan.colors[0]
  pen = Pen(List.filled(1001, yarn), :plain)
  expect pen.labels([999, 1000]) == "1000  1001\n"
  lines =
    pen.crossings([999, 1000], [:left_over, :straight]).replace(to_right, "L").replace(to_left, "R")
  expect lines == " L   R\n  L R\n   L\n  R L\n R   L\n"
}
