import ../rules/bundle { Good, Place, Subject }
import ../rules/flock { Spot }
import ../rules/imagination { imagine }
import ../rules/life { Life }
import ../rules/sights { Thing }
import ./helpers { collage, cropped, has_cloud_like, patches_on }

const subjects =
  Good.all.map(good => Subject.good(good)) + Place.all.map(place => Subject.place(place))

const shapes =
  Thing.all.map(thing => Shape.familiar(thing)) + subjects.map(subject => Shape.real(subject))

test "every counted thing is one cloud in one piece, at every size" {
  good = each(Good.all)
  life = each(Life {}, Life { errand: 14 }, Life { errand: 28 }, Life { keepsakes: [:good(good)] })
  vapor = Vapor(imagine(life, :good(good)))
  for zoom in 1..=4 {
    for beat in 0..9 {
      cloud = vapor.condense(zoom, beat)
      expect patches_on(cloud) == 1
    }
  }
}

test "a cloud has the outline of the thing that it's made from" {
  llama = familiar_sprite(:llama)
  figure = Figure { thought: "", pieces: [Piece { shape: :familiar(:llama), x: 2, y: 1 }] }
  cloud = Vapor(figure).condense(1, 0)
  for y in 0..cloud.height {
    for x in 0..cloud.width {
      expect (cloud.at(x, y) == :wool) == (llama.at(x - 3, y - 2) is some(:wool | :earth))
    }
  }
}

test "every cloud has the shape of its pieces' own drawings, at every size" {
  subject = each(subjects)
  life = each(Life {}, Life { errand: 14 }, Life { errand: 28 }, Life { keepsakes: [subject] })
  figure = imagine(life, subject)
  for zoom in 1..=4 {
    cloud = Vapor(figure).condense(zoom, 0)
    expect has_cloud_like(cloud, Spot { x: 1, y: 1, zoom }, collage(figure))
  }
}

test "no two shapes share a drawing" {
  for shape in shapes {
    expect shapes.filter(other => sprite_of(other) == sprite_of(shape)) == [shape]
  }
}

// A detail by which each thing's drawing is known, with spaces between its rows. These are written
// by hand, and not looked up, so that a mix-up among the drawings can't change them too.
table telltale_of(shape: Shape) -> Str {
  :familiar(:sun)          => "yyeyeyy"                     // eyes
  :familiar(:moon)         => "yyy.. yy... yyy.."           // hollow
  :familiar(:condor)       => "s.ww.s"                      // ruff
  :familiar(:terrace)      => "gggg eeee kkkk"              // step
  :familiar(:hut)          => "eekee ekkke"                 // doorway
  :familiar(:farmer)       => "rrrrr ekeke"                 // cap and eyes
  :familiar(:llama)        => "w.w. wwww wwkw"              // ears
  :familiar(:fox)          => "wrr ww."                     // tip of the tail
  :familiar(:potato)       => "eykyyy"                      // eye
  :familiar(:leaf)         => "gg... gggg. .gggg .gggg"     // blade
  :familiar(:tuft)         => ".yey."                       // root
  :familiar(:feather)      => ".wwww... wwwwwwww ..wwww.."  // vane
  :familiar(:flame)        => "ryywyyr"                     // white heart
  :familiar(:pot)          => ".ekkke."                     // mouth
  :familiar(:bowl)         => "ryrkryk"                     // painted rim
  :familiar(:sandal)       => "eekeekee"                    // stitches
  :familiar(:cloak)        => "www rrr r.r"                 // stripe and fringe
  :familiar(:staff)        => "e. e. e. e. e. e. e. e."     // shaft
  :familiar(:rope)         => "yy..yy y..yyy"               // coil
  :familiar(:cavy)         => "wyyeey"                      // ear
  :familiar(:yarn)         => "rrkrrkrr rkrrkrrr"           // windings
  :familiar(:spindle)      => "..e.. rrrrr"                 // whorl
  :familiar(:comb)         => "y.y.y.y y.y.y.y"             // teeth
  :familiar(:cloth)        => "rkykr kyyyk"                 // zigzag
  :familiar(:duck)         => "wwwbb."                      // bill
  :familiar(:frog)         => "gkgggkg"                     // eyes
  :familiar(:egg)          => "..ww.. .wwww. .wwkw."        // narrow end
  :familiar(:reed)         => ".eee. ..g.."                 // head on its stalk
  :familiar(:nest)         => "kkyykk"                      // weave
  :real(:place(:sea))      => "bb.ww"                       // breaking crest
  :real(:place(:forest))   => ".geg. .kek."                 // crown
  :real(:place(:desert))   => "yykeee"                      // ridge
  :real(:place(:cusco))    => "kkkr....rkkk"                // gateway
  :real(:good(:fish))      => "bbkbb wwkww"                 // gill
  :real(:good(:raft))      => "eeeeee wwwwww"               // yard and sail
  :real(:good(:crab))      => "w..w r..r"                   // eyes on stalks
  :real(:good(:monkey))    => "eykyykye"                    // face
  :real(:good(:jaguar))    => "kyyykyyk"                    // spots
  :real(:good(:macaw))     => "rrwkwww"                     // eye and beak
  :real(:good(:cotton))    => "www kek"                     // boll
  :real(:good(:pineapple)) => "ggggg yyyyy"                 // leaves on the fruit
  :real(:good(:chili))     => "gkkgg rrrkr"                 // cap
  :real(:good(:lord))      => "wwyyyyyyyww"                 // ear spools
  :real(:good(:litter))    => "ryryyryr"                    // canopy
  :real(:good(:cup))       => "ywyyyyyyyyy"                 // gleam
}

fn has_detail(drawing: Picture, detail: Picture) -> Bool {
  any y in 0..drawing.height {
    any x in 0..drawing.width {
      cropped(drawing, x, y, detail.width, detail.height) == detail
    }
  }
}

// Since each detail is in just one drawing, a swap of any two fails this.
test "each shape has its own drawing, with a detail that no other has" {
  shape = each(shapes)
  detail = Picture.parse(telltale_of(shape).replace(" ", "\n"))
  expect shapes.filter(other => has_detail(sprite_of(other), detail)) == [shape]
}
