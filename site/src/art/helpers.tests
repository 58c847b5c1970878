// Counts the separate patches of marked pixels, as an eye would. Corners count as touching.
pub fn count_patches(width: Int, height: Int, is_marked: fn(Int, Int) -> Bool) -> Int {
  var unvisited = List.filled_by(width * height, i => is_marked(i % width, i / width))
  var patches = 0
  for start in 0..width * height {
    if not unvisited[start] { continue }
    patches += 1
    var pending: List<(Int, Int)> = [(start % width, start / width)]
    while pending.pop() is some((x, y)) {
      if not (0 <= x < width and 0 <= y < height and unvisited[y * width + x]) { continue }
      unvisited[y * width + x] = false
      for neighbor in 0..9 { pending.push((x + neighbor % 3 - 1, y + neighbor / 3 - 1)) }
    }
  }

  patches
}
