// Numerals, for those of us who weren't brought up on knots.
import ./ink { Ink }
import ./picture { Picture }

const font = Picture.parse("""
  www..w..www.www.w.w.www.www.www.www.www.
  w.w.ww....w...w.w.w.w...w.....w.w.w.w.w.
  w.w..w..www.www.www.www.www...w.www.www.
  w.w..w..w.....w...w...w.w.w...w.w.w...w.
  www.www.www.www...w.www.www...w.www.www.
  """)

pub fn numeral(number: Int, ink: Ink) -> Picture {
  text = "{number}"
  var picture = Picture(4 * text.size - 1, font.height)
  for y in 0..picture.height {
    for x in 0..picture.width {
      digit = Int(text[x / 4] - '0')
      if font.at(4 * digit + x % 4, y) is not none { picture.dot(x, y, ink) }
    }
  }

  picture
}

expect numeral(40, :berry) == Picture.parse("r.r.rrr\nr.r.r.r\nrrr.r.r\n..r.r.r\n..r.rrr")

expect numeral(1_235_689, :wool) == Picture.parse("""
  .w..www.www.www.www.www.www
  ww....w...w.w...w...w.w.w.w
  .w..www.www.www.www.www.www
  .w..w.....w...w.w.w.w.w...w
  www.www.www.www.www.www.www
  """)

expect numeral(7, :wool) == Picture.parse("www\n..w\n..w\n..w\n..w")
