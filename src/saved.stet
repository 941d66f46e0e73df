// What outlasts a restart: the grids and the waiting cues, as they stood at one moment.
import bytes { Bytes }
import crc
import ./grid { Change }
import ./roster { Group, Name, nobody }
import ./wall { Projector, Wall, max_projectors }

// What's kept of a message that sets something. It has the projectors that the message matched,
// by their places on the wall, and not its pattern, which could match a newcomer.
pub data Move { targets: Group, changes: List<Change> }

pub data SavedCue { due: Moment, moves: List<Move> }

pub data Saved {
  projectors: List<Projector>,  // the wall, in its order
  left_out: List<Projector>,    // those of earlier walls
  cues: List<SavedCue>,         // Those with the same time are in the order that they'll run.
} where projectors.size <= max_projectors

pub Saved is Bytes { is_saved = true }

pub const nothing_saved = Saved { projectors: [], left_out: [], cues: [] }

// The bytes end with a checksum, so that damage isn't taken for other values.
pub fn Saved.encode(self) -> List<u8> {
  var contents = bytes.encode(self)
  contents.put_be64(crc.crc64(0, contents))
  contents
}

// Returns none if the bytes are damaged.
pub fn decode(contents: [u8]) -> Saved? {
  body = try contents.slice(0, contents.size - 8)
  if contents.be64(body.size) != crc.crc64(0, body) { return none }
  bytes.try_decode<Saved>(body)
}

// Returns what's kept once the wall is this one. A newcomer has the grid that it has on `wall`.
pub fn Saved.fitted_to(self, wall: Wall) -> Saved {
  known = @projectors + @left_out
  projectors =
    wall.projectors.map(named => known.first_where(it => it.name == named.name) else named)
  left_out = known.filter(it => not wall.projectors.any(named => named.name == it.name))

  old_places = wall.projectors.map(named => @projectors.find_where(it => it.name == named.name))
  var cues = List<SavedCue>()
  for cue in @cues {
    moves = cue.moves.filter_map(move => move.rearranged(old_places))
    if not moves.is_empty() { cues.push(SavedCue { due: cue.due, moves }) }
  }

  Saved { projectors, left_out, cues }
}

// `old_places` says where each projector was on the last wall. Returns none if no target is left.
fn Move.rearranged(self, old_places: [Int?]) -> Move? {
  require old_places.size <= max_projectors

  var targets = nobody
  for place, old_place in old_places {
    if old_place is some(was) and @targets.has(was) { targets = targets.plus(roster.only(place)) }
  }

  if targets == nobody { none } else { Move { targets, changes: @changes } }
}
