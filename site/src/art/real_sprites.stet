// The real things. One drawing of each serves both his wall of keepsakes and the clouds.
import ../rules/bundle { Subject }
import ./picture { Picture }

pub table real_sprite(subject: Subject) -> Picture {
  :place(:sea)      => sea
  :place(:forest)   => forest
  :place(:desert)   => desert
  :place(:cusco)    => cusco
  :good(:fish)      => fish
  :good(:raft)      => raft
  :good(:crab)      => crab
  :good(:monkey)    => monkey
  :good(:jaguar)    => jaguar
  :good(:macaw)     => macaw
  :good(:cotton)    => cotton
  :good(:pineapple) => pineapple
  :good(:chili)     => chili
  :good(:lord)      => lord
  :good(:litter)    => litter
  :good(:cup)       => cup
}

const sea = Picture.parse("""
  .......wwwww........
  .....wwwwwwwww......
  ....wwbbbbbbwww.....
  ...wbbbkkkbb.ww.....
  ...bbbkbb....w......
  ..bbbkbb............
  ..bbbkbb............
  .bbbbkbbb..........b
  bbbbbbkbbbb......bbb
  bbbbbbbkkbbbbbbbbbbb
  bbkkbbbbbkkkkbbbbkkb
  bbbbbbbbbbbbbbbbbbbb
  """)

const forest = Picture.parse("""
  ....ggg...ggg....
  ..gggggg.gggggg..
  .gg...ggggg...gg.
  g...ggggggggg...g
  ...ggg.geg.ggg...
  ..gg...kek...gg..
  ..g....eee....g..
  ..g.....ee....g..
  ........ee.......
  ........ee.......
  .......ee........
  .......ee........
  .....rrrrrr......
  ......rrrr.......
  """)

const desert = Picture.parse("""
  ...........yy.......
  .........yyyky......
  .......yyyyykey.....
  .....yyyyyykeeee....
  ...yyyyyyykeeeeee...
  .yyyyyyyyykeeeeeeee.
  yyyyyyyyyyykkeeeeeey
  yyykkkyyyyyyykkkyyyy
  yyyyyyyyyyyyyyyyyyyy
  """)

const cusco = Picture.parse("""
  ....rrrrrrrrrrrr....
  ....rrrrrrrrrrrr....
  ....rkkkkkkkkkkr....
  ....rrrrr..rrrrr....
  rr..rrrrr..rrrrr..rr
  rrrrkkkr....rkkkrrrr
  rrkrrrrr....rrrrrkrr
  rrkrrrrr....rrrrrkrr
  kkkkkrr......rrkkkkk
  rrrrkrr......rrkrrrr
  rrrrkrr......rrkrrrr
  rrrrrrrrrrrrrrrrrrrr
  """)

const fish = Picture.parse("""
  .........yyy........
  yy.....bbbbbbbb.....
  yyy..bbbbbbbbbbbb...
  .yyybbbbbbbbbkbbkbb.
  ..ybbbbkbbkbbkbbbbbb
  .yyywwwwwwwwwkwwwww.
  yyy..wwwwwwwwwwww...
  yy.....wwwwwwww.....
  ..........yy........
  """)

const raft = Picture.parse("""
  .........e..........
  ....eeeeeeeeeee.....
  .....wwwwwwwwww.....
  .....wwwwwwwwwww....
  ......rrrrrrrrrr....
  ......wwwwwwwwww....
  .....wwwwwwwwww.....
  .....wwwwwwwww......
  .........e..........
  .yy......e.........y
  yyyyyyyyyyyyyyyyyyyy
  ykkkkykkkkkkkykkkky.
  .yyyyyyyyyyyyyyyyy..
  """)

const crab = Picture.parse("""
  .rr.r........r.rr.
  rrr.rr......rr.rrr
  rrrrr..w..w..rrrrr
  .rrr...r..r...rrr.
  ..rr.rrrrrrrr.rr..
  ...rrrrkrrkrrrr...
  ....rrrrrrrrrr....
  .rrrrrrrrrrrrrrrr.
  rr..rrrrrrrrrr..rr
  r..rr.r....r.rr..r
  ...r..r....r..r...
  """)

const monkey = Picture.parse("""
  .eee......eeee...
  ee.ee...eeeeeeee.
  e..ee...eykyykye.
  e........yyyyyy..
  ee........yyyy...
  .e.....eeeeee....
  .ee...eeeeeeeee..
  ..e..eeeeeee..ee.
  ..eeeeeeeeee...ee
  ....eeeeeeeee....
  .....eeee..ee....
  .....eeeee.eee...
  """)

const jaguar = Picture.parse("""
  yy.............y..y.
  y..............yyyy.
  y...yyyyyyyyyyyyykyy
  yyyyykyyykyykyyyyyyy
  ...yyyykyyyyyykyyww.
  ...ykyyyykyykyyy....
  ...yyyyyyyyyyyyy....
  ..yyy.yy....yy.yy...
  ..yy..yy....yy..yy..
  ..yyy.yyy...yyy.yyy.
  """)

const macaw = Picture.parse("""
  ...........rrrr...
  ..........rrwwrr..
  ..........rrwkwww.
  .........rrrrrrwww
  ........rrrrrrr..w
  .......yyykrrrr...
  ......yyyykrrrr...
  .....bbbbkrrrr....
  ....bbbbkrrrr.....
  ...rrrrrrrre......
  ..rrrr.....e......
  .rrr......eee.....
  rr................
  """)

const cotton = Picture.parse("""
  ......www......
  .....wwwww.....
  .....wwwww.....
  .ww...kek...ww.
  wwww...e...wwww
  wwww...e...wwww
  .wke...e...ekw.
  ...ee..e..ee...
  ....eeeeeee....
  .......e..gg...
  ...ggg.eggg....
  .....gge.......
  .......e.......
  """)

const pineapple = Picture.parse("""
  ....g....
  .g..g..g.
  .gg.g.gg.
  ..ggggg..
  gg.ggg.gg
  .ggggggg.
  ..yyyyy..
  .ykyyyky.
  yyyykyyyy
  yykyyykyy
  yyyykyyyy
  yykyyykyy
  .yyykyyy.
  ..yyyyy..
  """)

const chili = Picture.parse("""
  ..............gg
  .............gg.
  ...........ggg..
  ..........gkkgg.
  .........rrrrkr.
  ........rrwrrrr.
  .......rrwrrrrr.
  r....rrrrrrrrr..
  rrrrrrrrrrrrr...
  .rrrrrrrrrrr....
  ...rrrrrr.......
  """)

const lord = Picture.parse("""
  ...y.y.y...
  ...yyyyy...
  ...rrrrr...
  yy.ykyky.yy
  wwyyyyyyyww
  yy..yyy..yy
  ...yyyyy...
  .yyyyyyyyy.
  .y.yyyyy.y.
  .y.ykkky.y.
  ...yyyyy...
  ...yyyyy...
  ...yy.yy...
  ..yyy.yyy..
  """)

const litter = Picture.parse("""
  .......rrrrrr.......
  .....rrrrrrrrrr.....
  ....ryryryyryryr....
  .....e........e.....
  .....e........e.....
  .....eyy......e.....
  .....eyy......e.....
  .....eyyyyyyyye.....
  eeeeeeeeeeeeeeeeeeee
  .....ykykyykyky.....
  .....yyyyyyyyyy.....
  """)

const cup = Picture.parse("""
  yyyyyyyyyyy
  ywyyyyyyyyy
  .ykkkkkkky.
  .ywyyyyyyy.
  ..ykyyyky..
  ..yyyyyyy..
  ..yyykyyy..
  ..ywyyyyy..
  ..ykkkkky..
  ..yyyyyyy..
  .yyyyyyyyy.
  """)
