// Short ways to write saved cues in tests.
import ./grid { Finite }
import ./roster { Group }
import ./saved { SavedCue }
import ./wall { Move }

pub fn at(second: Int) -> Moment { Moment.from_seconds(second) }

pub fn saved_cue(due: Moment, moves: [Move] = []) -> SavedCue { SavedCue { due, moves } }

// Moves grids to x. Bit n of `targets` stands for the projector at place n.
pub fn shift(targets: u64, x: Finite = 1.0) -> Move {
  Move { targets: Group { bits: targets }, changes: [:position(x, 0.0)] }
}
