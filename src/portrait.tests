fn ink(stitches: Stitches) -> Int { draw(stitches).join("").bytes.count(mark => mark != ' ') }

test "every stitch that's spent shows in the portrait" {
  stitches = each(1..fleece)
  expect ink(stitches) < ink(stitches + 1)
}

test "each character of the picture goes with a stitch" {
  for (marks, order) in picture {
    expect marks.bytes.map(mark => mark == ' ') == order.bytes.map(mark => mark == ' ')
  }
}

test "the last stitch is a nose, under two button eyes" {
  expect draw(1).filter(row => not row.is_empty()).map(row => row.trim()) == ["o   o", "v~~"]
}

expect Part.all.sum(part => part.length) == fleece - 1
expect lost_parts(23).is_empty() and lost_parts(22) == [:tail]
expect lost_parts(16) == [:tail, :haunch, :first_ear]
expect lost_parts(1) == Part.all
