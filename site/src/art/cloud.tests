import ../rules/bundle { Good }
import ../rules/imagination { imagine }
import ../rules/life { Life }
import ./helpers { count_patches }

test "every counted thing is one cloud in one piece, at every size" {
  good = each(Good.all)
  life = each(Life {}, Life { errand: 14 }, Life { errand: 28 }, Life { keepsakes: [:good(good)] })
  vapor = Vapor(imagine(life, :good(good)))
  for zoom in 1..=4 {
    for beat in 0..9 {
      cloud = vapor.condense(zoom, beat)
      expect count_patches(cloud.width, cloud.height, (x, y) => cloud.at(x, y) is not none) == 1
    }
  }
}

test "a cloud has the outline of the thing that it's made from" {
  llama = familiar_sprite(:llama)
  figure = Figure { thought: "", pieces: [Piece { shape: :familiar(:llama), x: 2, y: 1 }] }
  cloud = Vapor(figure).condense(1, 0)
  for y in 0..cloud.height {
    for x in 0..cloud.width {
      expect (cloud.at(x, y) == :wool) == (llama.at(x - 3, y - 2) is some(:wool | :earth))
    }
  }
}
