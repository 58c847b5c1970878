// One person, facing right: a drawn head and tunic, on limbs that are posed.
import ./ink { Ink, unwashed }
import ./picture { Picture }

// A full `stride` is 10. `stoop` is how many pixels the head has sunk forward.
pub data Person {
  tunic: Ink,
  hair: Ink = :night,
  stride: Int = 10,
  stoop: Int = 0,
  has_plume: Bool = true,
}

pub type Holding = nothing | bundle | trumpet | staff | arms_up

const hip = (14, 24)

// The slate in these is hair, and the berry is the tunic's color.
const head = Picture.parse("""
  .ssssss.
  syyyyyyy
  ssseeee.
  sseewke.
  sseeeeee
  ssseeee.
  ...ee...
  """)

const tunic = Picture.parse("""
  .rrrrrr.
  .rrrrrr.
  .rrrrrr.
  .rrrrrr.
  .ywywyw.
  .wywywy.
  .rrrrrr.
  rrrrrrrr
  rrrrrrrr
  """)

const plume = Picture.parse("""
  w.w.w.
  wwwww.
  .wwww.
  ..www.
  """)

const shell = Picture.parse("""
  ....www.
  ..wwywwr
  wwywwwwr
  ...wwwwr
  .....ww.
  """)

// Where the knee and the foot are from the hip, through the six frames of a stride.
const strides = [
  ((4, 3), (6, 8)), ((2, 4), (2, 9)), ((-1, 4), (-3, 9)),
  ((-3, 3), (-8, 5)), ((0, 4), (-5, 3)), ((4, 2), (1, 6)),
]

// `step` counts the frames of his stride, and is none when he's standing.
pub fn Person.posed(self, step: Int?, holding: Holding) -> Picture {
  var body = Picture(30, 35)
  bounce = if step is some(frame) and frame % 3 == 0 { -1 } else { 0 }
  lean = @stoop + if step is none { 0 } else { 1 }
  (head_x, head_y) = (11 + lean, 10 + bounce + @stoop)
  for side in 0..2 { @draw_leg(edit body, step, side) }

  body.paste(tunic.recolored(:berry, @tunic), 11, 17 + bounce, unwashed)
  body.paste(head.recolored(:slate, @hair), head_x, head_y, unwashed)
  if @has_plume { body.paste(plume, head_x, head_y - plume.height, unwashed) }
  draw_arm(edit body, 18 + bounce, step, holding)
  if holding == :trumpet { body.paste(shell, head_x + 7, head_y + 2, unwashed) }
  body.outlined()
}

fn Person.draw_leg(self, edit body: Picture, step: Int?, side: Int) {
  (knee, foot) = if step is some(frame) {
    swung = strides[(frame + 3 * side) % strides.size]
    (@shortened(swung.0, 4), @shortened(swung.1, 9))
  } else {
    ((12 + 4 * side, hip.1 + 2), (12 + 4 * side, hip.1 + 9))
  }

  body.line(hip, knee, :earth, width: 2)
  body.line(knee, foot, :earth, width: 2)
  body.box(foot.0, foot.1 + 1, 3, 1, :wool)
}

// With a shorter stride, a joint stays nearer to where it hangs at rest.
fn Person.shortened(self, joint: (Int, Int), hang: Int) -> (Int, Int) {
  (hip.0 + joint.0 * @stride / 10, hip.1 + hang + (joint.1 - hang) * @stride / 10)
}

fn draw_arm(edit body: Picture, shoulder_y: Int, step: Int?, holding: Holding) {
  swing = if step is some(frame) { [-3, 0, 3, 5, 3, 0][frame % 6] } else { 0 }
  (elbow, hand) = match holding {
    :nothing => ((13 + swing / 2, 3), (14 + swing, 5))
    :bundle | :staff => ((17, 3), (22, 1))
    :trumpet => ((19, 2), (22, -1))
    :arms_up => ((20, -2), (21, -9))
  }

  body.line((14, shoulder_y), (elbow.0, shoulder_y + elbow.1), :earth, width: 2)
  body.line((elbow.0, shoulder_y + elbow.1), (hand.0, shoulder_y + hand.1), :earth, width: 2)
  if holding == :staff { body.line((24, 13), (24 + swing / 2, 34), :maize) }
  if holding == :bundle {
    for index, ink in [Ink.wool, Ink.maize, Ink.sky] {
      body.line((21 + index, shoulder_y + 3), (20 + 2 * index + swing / 3, shoulder_y + 10), ink)
    }
  }
}
