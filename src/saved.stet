// What outlasts a restart: the grids and the waiting cues, as they stood at one moment.
part proofs/saved

import bytes { Bytes }
import crc
import ./roster { Group, Name, max_projectors, nobody }
import ./meaning { Kept }
import ./schedule { Timed }
import ./wall { Move, Projector, Wall }

pub data SavedCue { due: Moment, moves: List<Move> }

// Returns what's left of the cue after a cancel for these projectors.
pub fn SavedCue.without(take self, canceled: Group) -> SavedCue? {
  if canceled.is_empty() { return self }
  for edit move in @moves { move.targets = move.targets.minus(canceled) }
  @moves.retain(move => not move.targets.is_empty())
  if @moves.is_empty() { none } else { self }
}

pub data Saved {
  projectors: List<Projector>,  // the wall, in its order
  left_out: List<Projector>,    // those of earlier walls
  cues: List<SavedCue>,         // Those with the same time are in the order that they'll run.
} where projectors.size <= max_projectors

pub Saved is Bytes { is_saved = true }

pub const nothing_saved = Saved { projectors: [], left_out: [], cues: [] }

pub spec fn Saved.names(self) -> [Name] { @projectors.map(projector => projector.name) }

// The cues by name, as they are on the wall that they were saved on.
pub spec fn Saved.cues_by_name(self) -> [Timed<List<Kept>>] { by_name(@cues, @names()) }

spec fn by_name(cues: [SavedCue], names: [Name]) -> [Timed<List<Kept>>] {
  cues.map(cue => Timed { due: cue.due, item: cue.moves.map(move => move.by_name(names, names)) })
}

// What's left of them on a wall with these names. Moves and cues that reach nobody are gone.
spec fn left_on(cues: [SavedCue], was: [Name], names: [Name]) -> [Timed<List<Kept>>] {
  cues.flat_map(cue => {
    moves = moves_left_on(cue.moves, was, names)
    if moves.is_empty() { [] } else { [Timed { due: cue.due, item: moves }] }
  })
}

spec fn moves_left_on(moves: [Move], was: [Name], names: [Name]) -> [Kept] {
  moves.map(move => move.by_name(was, names)).filter(kept => not kept.names.is_empty())
}

// The bytes end with a checksum, so that damage isn't taken for other values.
pub fn Saved.encode(self) -> List<u8> {
  var contents = bytes.encode(self)
  contents.put_be64(crc.crc64(0, contents))
  contents
}

// Returns none if the bytes are damaged.
pub fn decode(contents: [u8]) -> Saved? {
  body = try contents.slice(0, contents.size - 8)
  if contents.be64(body.size) != crc.crc64(0, body) { return none }
  bytes.try_decode<Saved>(body)
}

// How many waiting messages would have changed a projector that's left out.
pub data Loss { name: Name, messages: Int }

// Returns what `fitted_to` takes from the cues, in the order of the names.
pub fn Saved.losses_on(self, wall: Wall) -> List<Loss> {
  var losses = List<Loss>()
  for place, projector in @projectors {
    if wall.projectors.any(named => named.name == projector.name) { continue }
    messages = @cues.sum(cue => cue.moves.count(move => move.targets.has(place)))
    if messages > 0 { losses.push(Loss { name: projector.name, messages }) }
  }

  losses.sorted_by(loss => loss.name[..])
}

// Returns what's kept once the wall is this one. A newcomer has the grid that it has on `wall`.
pub fn Saved.fitted_to(self, wall: Wall) -> Saved {
  claim result.names() == wall.names()
  claim identical(result.cues_by_name(), left_on(@cues, @names(), wall.names()))

  // Each projector gets a grid that was saved under its name, if there is one.
  spec before = @projectors + @left_out
  claim every at, projector in result.projectors {
    if before.any(it => it.name == projector.name) {
      any it in before { identical(it, projector) }
    } else {
      identical(projector, wall.projectors[at])
    }
  }

  // The other grids stay saved.
  claim identical(result.left_out, before.filter(it => not wall.names().has(it.name)))

  known = @projectors + @left_out
  projectors =
    wall.projectors.map(named => known.first_where(it => it.name == named.name) else named)
  left_out = known.filter(it => not wall.projectors.any(named => named.name == it.name))

  old_names = @projectors.map(projector => projector.name)
  old_places = wall.projectors.map(named => old_names.find(named.name))
  var cues = List<SavedCue>()
  for _done, cue in @cues {
    invariant identical(
      by_name(cues, wall.names()),
      left_on(@cues[.._done], @names(), wall.names()),
    )

    var moves = List<Move>()
    for _at, move in cue.moves {
      invariant identical(
        moves.map(it => it.by_name(wall.names(), wall.names())),
        moves_left_on(cue.moves[.._at], @names(), wall.names()),
      )

      if rearranged(move, old_places) is some(moved) {
        proof same_by_name(move, @names(), moved, wall.names())
        moves.push(moved)
      }
    }

    if not moves.is_empty() { cues.push(SavedCue { due: cue.due, moves }) }
  }

  Saved { projectors, left_out, cues }
}

// `old_places` says where each projector was on the last wall. Returns none if no target is left.
fn rearranged(move: Move, old_places: [Int?]) -> Move? {
  require old_places.size <= max_projectors
  claim (result is none) == every old_place in old_places { not is_target(move, old_place) }
  claim if result is some(moved) {
    identical(moved.changes, move.changes) and every place, old_place in old_places {
      moved.targets.has(place) == is_target(move, old_place)
    }
  }

  if not old_places.any(old_place => is_target(move, old_place)) { return none }
  var targets = nobody
  for place, old_place in old_places {
    if is_target(move, old_place) { targets = targets.plus(roster.only(place)) }
  }

  Move { targets, changes: move.changes }
}

fn is_target(move: Move, place: Int?) -> Bool { place is some(at) and move.targets.has(at) }
