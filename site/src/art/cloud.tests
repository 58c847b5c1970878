import ../rules/bundle { Good, Place, Subject }
import ../rules/imagination { imagine }
import ../rules/life { Life }
import ../rules/sights { Thing }
import ./helpers { collage, count_patches, has_shape_of }

const subjects =
  Good.all.map(good => Subject.good(good)) + Place.all.map(place => Subject.place(place))

test "every counted thing is one cloud in one piece, at every size" {
  good = each(Good.all)
  life = each(Life {}, Life { errand: 14 }, Life { errand: 28 }, Life { keepsakes: [:good(good)] })
  vapor = Vapor(imagine(life, :good(good)))
  for zoom in 1..=4 {
    for beat in 0..9 {
      cloud = vapor.condense(zoom, beat)
      expect count_patches(cloud.width, cloud.height, (x, y) => cloud.at(x, y) is not none) == 1
    }
  }
}

test "a cloud has the outline of the thing that it's made from" {
  llama = familiar_sprite(:llama)
  figure = Figure { thought: "", pieces: [Piece { shape: :familiar(:llama), x: 2, y: 1 }] }
  cloud = Vapor(figure).condense(1, 0)
  for y in 0..cloud.height {
    for x in 0..cloud.width {
      expect (cloud.at(x, y) == :wool) == (llama.at(x - 3, y - 2) is some(:wool | :earth))
    }
  }
}

test "every cloud has the shape of its pieces' own drawings, at every size" {
  subject = each(subjects)
  life = each(Life {}, Life { errand: 14 }, Life { errand: 28 }, Life { keepsakes: [subject] })
  figure = imagine(life, subject)
  for zoom in 1..=4 {
    cloud = Vapor(figure).condense(zoom, 0)
    expect has_shape_of(
      collage(figure),
      zoom,
      (x, y) => cloud.at(x + 1, y + 1) is some(:wool | :maize | :sky),
    )
  }
}

test "no two shapes share a drawing" {
  shapes =
    Thing.all.map(thing => Shape.familiar(thing)) + subjects.map(subject => Shape.real(subject))
  for shape in shapes {
    expect shapes.filter(other => sprite_of(other) == sprite_of(shape)) == [shape]
  }
}
