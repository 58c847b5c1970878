// The cords that earlier runners have left in the hut.
import json { Json }
import ./bundle { Cord }

pub const rafter_room = 7

// `generation` says which runner tied it.
pub data HungCord { generation: Size, cord: Cord }
HungCord is Json

// The oldest cord comes first.
pub type Rafter = List<HungCord> where it.size <= rafter_room

pub fn hang(rafter: Rafter, newest: HungCord) -> Rafter {
  claim result.size == min(rafter.size + 1, 7) and result.last() == newest

  // Only the oldest of seven is lost. The rest keep their order, and say what they said.
  spec lost = if rafter.size == 7 { 1 } else { 0 }
  claim every index in lost..rafter.size { result[index - lost] == rafter[index] }

  if rafter.size < rafter_room { rafter + [newest] } else { rafter[1..] + [newest] }
}
