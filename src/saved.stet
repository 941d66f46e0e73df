// What outlasts a restart: the grids and the waiting cues, as they stood at one moment.
import bytes { Bytes }
import crc
import ./roster { Name, nobody }
import ./meaning { Step }
import ./schedule { Timed }
import ./show { Request }
import ./wall { Move, Projector, Wall, max_projectors }

pub data SavedCue { due: Moment, moves: List<Move> }

pub data Saved {
  projectors: List<Projector>,  // the wall, in its order
  left_out: List<Projector>,    // those of earlier walls
  cues: List<SavedCue>,         // Those with the same time are in the order that they'll run.
} where projectors.size <= max_projectors

pub Saved is Bytes { is_saved = true }

pub const nothing_saved = Saved { projectors: [], left_out: [], cues: [] }

pub spec fn Saved.names(self) -> [Name] { @projectors.map(projector => projector.name) }

// The cue by name, if it was saved on a wall with the names `was`, and the wall now has `names`.
pub spec fn SavedCue.request<Sender>(
  self,
  was: [Name],
  names: [Name],
  sender: Sender,
) -> Timed<Request<Sender>> {
  steps = @moves.map(move => Step.kept(move.by_name(was, names)))
  Timed { due: @due, item: Request { steps, sender } }
}

// The bytes end with a checksum, so that damage isn't taken for other values.
pub fn Saved.encode(self) -> List<u8> {
  var contents = bytes.encode(self)
  contents.put_be64(crc.crc64(0, contents))
  contents
}

// Returns none if the bytes are damaged.
pub fn decode(contents: [u8]) -> Saved? {
  body = try contents.slice(0, contents.size - 8)
  if contents.be64(body.size) != crc.crc64(0, body) { return none }
  bytes.try_decode<Saved>(body)
}

// Returns what's kept once the wall is this one. A newcomer has the grid that it has on `wall`.
pub fn Saved.fitted_to(self, wall: Wall) -> Saved {
  known = @projectors + @left_out
  projectors =
    wall.projectors.map(named => known.first_where(it => it.name == named.name) else named)
  left_out = known.filter(it => not wall.projectors.any(named => named.name == it.name))

  old_places = wall.projectors.map(named => @projectors.find_where(it => it.name == named.name))
  var cues = List<SavedCue>()
  for cue in @cues {
    moves = cue.moves.filter_map(move => rearranged(move, old_places))
    if not moves.is_empty() { cues.push(SavedCue { due: cue.due, moves }) }
  }

  Saved { projectors, left_out, cues }
}

// `old_places` says where each projector was on the last wall. Returns none if no target is left.
fn rearranged(move: Move, old_places: [Int?]) -> Move? {
  require old_places.size <= max_projectors

  var targets = nobody
  for place, old_place in old_places {
    if old_place is some(was) and move.targets.has(was) {
      targets = targets.plus(roster.only(place))
    }
  }

  if targets == nobody { none } else { Move { targets, changes: move.changes } }
}
