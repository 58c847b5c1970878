test "pasting keeps what's behind clear pixels, and stops at the edges" {
  var picture = Picture.parse("kkk\nkkk")
  picture.paste(Picture.parse("rrr\n.wr\ny.r"), 1, -1, unwashed)
  expect picture == Picture.parse("kkw\nkyk")
}

test "half a wash recolors every other pixel" {
  var picture = Picture(2, 2)
  picture.paste(Picture.parse("gg\ngg"), 0, 0, unwashed.toward(Wash("ksbwyrey"), 8))
  expect picture == Picture.parse("yg\ngy")
}

expect Picture.parse("r.\nyg").mirrored() == Picture.parse(".r\ngy")
expect Picture.parse("r.\nyg").upended() == Picture.parse("yg\nr.")
expect Picture.parse("r.").enlarged(2) == Picture.parse("rr..\nrr..")

test "the eight inks reach a canvas as eight solid colors" {
  var bytes = List.filled(32, u8(0))
  Picture.parse("ksbw\nyreg").write_rgba(edit bytes)
  expect bytes == Ink.all.flat_map(ink => [ink.red, ink.green, ink.blue, 255])
  expect Set.of(Ink.all.map(ink => (ink.red, ink.green, ink.blue))).size == 8
}
