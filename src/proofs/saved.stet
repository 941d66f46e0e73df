// Why a move that follows its projectors to their new places is the same move by name.
part of saved

proof fn same_by_name(move: Move, was: [Name], moved: Move, names: [Name]) {
  require identical(moved.changes, move.changes), names.size <= max_projectors
  require every place, name in names { moved.targets.has(place) == move.matched(was, name) }
  claim identical(moved.by_name(names, names), move.by_name(was, names))

  prove every name in names { moved.matched(names, name) == move.matched(was, name) }
}
