// The factory floor. Joints aren't stored anywhere: two pieces are joined exactly when their ends
// meet, so what's counted can't drift apart from what's drawn.
import ./piece { Piece, Stop }
import ./pose { Pose }

pub const max_pieces = 200

// The floor reaches this many millimeters from its center in each direction.
pub const reach = 500_000

// A line never forks or merges: no two pieces start at the same place, or end at the same place.
pub data Floor { pieces: List<Piece> = [] }
  where pieces.size <= max_pieces and pieces.all(is_in_reach) and are_separate(pieces)

fn is_in_reach(piece: Piece) -> Bool {
  -reach <= piece.inlet.x <= reach and -reach <= piece.inlet.y <= reach
}

fn clash(a: Piece, b: Piece) -> Bool {
  a.id == b.id or a.inlet == b.inlet or a.outlet() == b.outlet()
}

fn are_separate(pieces: [Piece]) -> Bool {
  claim result == every i, a in pieces {
    every j, b in pieces { i == j or not clash(a, b) }
  }

  for i, a in pieces {
    if pieces[..i].any(b => clash(a, b)) { return false }
  }

  true
}

pub type Refusal = too_many_pieces | out_of_reach | joint_taken

pub fn Floor.from_pieces(take pieces: List<Piece>) -> Floor {
  claim if succeeds { result.pieces == pieces }

  if pieces.size > max_pieces { fail Refusal.too_many_pieces }
  if not pieces.all(is_in_reach) { fail Refusal.out_of_reach }
  if not are_separate(pieces) { fail Refusal.joint_taken }
  Floor { pieces }
}

pub fn Floor.piece(self, id: Int) -> Piece? { @pieces.first_where(piece => piece.id == id) }

pub fn Floor.starting_at(self, place: Pose) -> Piece? {
  @pieces.first_where(piece => piece.inlet == place)
}

pub fn Floor.ending_at(self, place: Pose) -> Piece? {
  @pieces.first_where(piece => piece.outlet() == place)
}

pub fn Floor.machines(self) -> List<Piece> { @pieces.filter(piece => piece.is_machine()) }

// Returns none if there's no such machine.
pub fn Floor.stops_of(self, machine_id: Int) -> List<Stop>? {
  piece = try @piece(machine_id)
  if piece.is_machine() { piece.stops() } else { none }
}
