// The frame, and where each cluster is in it. Only this file can change a Board, and every function
// here has to keep its claims, so no gesture on the page can make two beads overlap.
import ./cluster { Bead, Cell, Cluster, Pose, Turn, are_in_separate_cells }

pub data Frame { width: Size, height: Size }

pub fn Frame.holds(self, cell: Cell) -> Bool {
  claim result == (0 <= cell.x < @width and 0 <= cell.y < @height)

  cell.x >= 0 and cell.y >= 0 and cell.x < @width and cell.y < @height
}

pub fn Frame.on_its_side(self) -> Frame { Frame { width: @height, height: @width } }

// A cluster keeps its turn while it waits in the tray.
pub type Place = tray(Turn) | frame(Pose)

pub fn Place.turn(self) -> Turn {
  match self {
    :tray(turn) => turn
    :frame(pose) => pose.turn
  }
}

// A cluster and where it is. `beads` has the cells of the frame that it takes up.
pub type Piece {
  pub readonly cluster: Cluster,
  pub readonly place: Place,
  pub readonly beads: List<Bead>,
}
  claim match @place {
    :tray(_) => @beads.is_empty()
    :frame(pose) => @beads == @cluster.posed(pose)
  }
  claim are_in_separate_cells(@beads)
  claim if @place is :frame(pose) {
    any bead in @beads { bead.cell == pose.pivot }
  }

fn Piece.new(cluster: Cluster, place: Place) -> Piece {
  beads = match place {
    :tray(_) => List<Bead>()
    :frame(pose) => cluster.posed(pose)
  }

  Piece { cluster, place, beads }
}

pub fn Piece.is_in_frame(self) -> Bool { @place is :frame(_) }

pub spec fn are_apart(these: [Bead], those: [Bead]) -> Bool {
  every one in these {
    every other in those { one.cell != other.cell }
  }
}

pub type Board { pub readonly frame: Frame, pub readonly pieces: List<Piece> }
  // No bead sticks out of the frame.
  claim every piece in @pieces {
    every bead in piece.beads { @frame.holds(bead.cell) }
  }
  // No two clusters overlap.
  claim every i, one in @pieces {
    every j, other in @pieces { i == j or are_apart(one.beads, other.beads) }
  }
  // Nothing that's done to a board changes its frame, or adds, loses or reshapes a cluster.
  claim every method { is_like(self, old self) }

// Whether two boards have the same frame and the same clusters, wherever those are.
pub spec fn is_like(one: Board, other: Board) -> Bool {
  one.frame == other.frame
    and one.pieces.size == other.pieces.size
    and every index, piece in one.pieces { piece.cluster == other.pieces[index].cluster }
}

// Whether every cluster that's in the frame at `start` is in the same place on this board.
pub spec fn Board.builds_on(self, start: Board) -> Bool {
  is_like(self, start) and every index, piece in start.pieces {
    if piece.is_in_frame() { @pieces[index].place == piece.place }
  }
}

// Every cluster starts in the tray.
pub fn Board.new(frame: Frame, clusters: [Cluster]) -> Board {
  claim result.frame == frame and result.pieces.size == clusters.size
  claim every index, piece in result.pieces {
    piece.cluster == clusters[index] and piece.place == :tray(0)
  }

  Board { frame, pieces: clusters.map(cluster => Piece(cluster, :tray(0))) }
}

// Whether a cluster would be inside the frame at this pose, and clear of all the others.
pub fn Board.has_room(self, index: Size, pose: Pose) -> Bool {
  require index < @pieces.size
  spec wanted = @pieces[index].cluster.posed(pose)
  claim result
    == ((every bead in wanted { @frame.holds(bead.cell) })
      and every other, piece in @pieces { other == index or are_apart(wanted, piece.beads) })

  beads = @pieces[index].cluster.posed(pose)
  if not beads.all(bead => @frame.holds(bead.cell)) { return false }
  for other, piece in @pieces {
    if other != index and overlap(beads, piece.beads) { return false }
  }

  true
}

fn overlap(these: [Bead], those: [Bead]) -> Bool {
  claim result == not are_apart(these, those)

  these.any(one => those.any(other => one.cell == other.cell))
}

// Moves one cluster. Returns false, and changes nothing, if there's no room for it.
pub fn Board.move(edit self, index: Size, place: Place) -> ignorable Bool {
  require index < @pieces.size
  claim result == match place {
    :tray(_) => true
    :frame(pose) => (old self).has_room(index, pose)
  }

  claim if result { @pieces[index].place == place } else { identical(self, old self) }
  claim every other, piece in @pieces { other == index or piece == old @pieces[other] }

  if place is :frame(pose) and not @has_room(index, pose) { return false }
  @pieces[index] = Piece(@pieces[index].cluster, place)
  true
}

pub fn Board.is_empty(self) -> Bool {
  claim result == every piece in @pieces { piece.place is :tray(_) }

  not @pieces.any(piece => piece.is_in_frame())
}

pub fn Board.places(self) -> List<Place> { @pieces.map(piece => piece.place) }

// Puts the clusters at places that were saved, which may have come from anywhere. One that has no
// room is left where it is.
pub fn Board.restore(edit self, places: [Place]) {
  // On an empty board, the places of any arrangement give just that arrangement.
  claim every saved: Board {
    if (old self).is_empty() and is_like(saved, old self) and saved.places() == places {
      self == saved
    }
  }

  if places.size != @pieces.size { return }
  for index, place in places {
    invariant every saved: Board {
      if (old self).is_empty() and is_like(saved, old self) and saved.places() == places {
        every at, piece in @pieces {
          if at < index { piece == saved.pieces[at] } else { piece.beads.is_empty() }
        }
      }
    }

    if place is :frame(pose) and not @frame.holds(pose.pivot) { continue }
    @move(index, place)
  }
}

// Returns every cluster to the tray, at the turn that it has now.
pub fn Board.clear(edit self) {
  claim every index, piece in @pieces { piece.place == :tray(old @pieces[index].place.turn()) }

  for index in 0..@pieces.size { @move(index, :tray(@pieces[index].place.turn())) }
}

// All the beads that are in the frame.
pub fn Board.beads(self) -> List<Bead> {
  claim identical(result, @pieces.flat_map(piece => piece.beads))
  claim every bead in result { @frame.holds(bead.cell) }
  claim every piece in @pieces {
    every bead in piece.beads { result.has(bead) }
  }

  claim result.size == @pieces.sum(piece => piece.beads.size)
  claim are_in_separate_cells(result)

  var all = List<Bead>()
  for done, piece in @pieces {
    invariant every later in done..@pieces.size { are_apart(all, @pieces[later].beads) }

    all.extend(piece.beads)
  }

  all
}
