// Up to 64 names, indexed by their bytes, so that one step of a pattern tests them all at once.

// A Group has one bit for each. No roster is longer than that of the projectors.
pub const max_projectors = 64
pub const max_name_size = 32

// One part of an address, between two slashes.
pub type Name = Text where it.size <= max_name_size

// Some of a roster's names. Bit n stands for the name at place n.
pub data Group { bits: u64 }

pub const nobody = Group { bits: 0 }
pub const everybody = Group { bits: 0xffff_ffff_ffff_ffff }

pub fn Group.has(self, place: Int) -> Bool {
  0 <= place < max_projectors and (@bits >> place) & 1 == 1
}

pub fn Group.is_empty(self) -> Bool {
  claim result == every place in 0..max_projectors { not @has(place) }

  @bits == 0
}

pub fn Group.count(self) -> Int {
  claim result == @count_below(max_projectors)

  var count = 0
  for place in 0..max_projectors {
    if @has(place) { count += 1 }
  }

  count
}

pub spec fn Group.count_below(self, end: Int) -> Int {
  claim 0 <= result <= max(end, 0)

  if end <= 0 {
    0
  } else {
    @count_below(end - 1) + if end <= max_projectors and @has(end - 1) { 1 } else { 0 }
  }
}

pub fn Group.among_first(self, count: Int) -> Group {
  proved require 0 <= count <= max_projectors
  claim every place in 0..max_projectors { result.has(place) == (@has(place) and place < count) }

  if count == max_projectors { self } else { Group { bits: @bits & ((1 << count) - 1) } }
}

pub fn only(place: Int) -> Group {
  proved require 0 <= place < max_projectors
  claim every other in 0..max_projectors { result.has(other) == (other == place) }

  Group { bits: 1 << place }
}

pub fn Group.plus(self, other: Group) -> Group {
  claim every place in 0..max_projectors { result.has(place) == (@has(place) or other.has(place)) }

  Group { bits: @bits | other.bits }
}

pub fn Group.minus(self, other: Group) -> Group {
  claim every place in 0..max_projectors {
    result.has(place) == (@has(place) and not other.has(place))
  }

  Group { bits: @bits & ~other.bits }
}

pub fn Group.within(self, other: Group) -> Group {
  claim every place in 0..max_projectors { result.has(place) == (@has(place) and other.has(place)) }

  Group { bits: @bits & other.bits }
}

pub spec fn Group.meets(self, other: Group) -> Bool {
  claim result == not @within(other).is_empty()

  @bits & other.bits != 0
}

// For each position in a name, a group.
pub type Row = [Group; max_name_size]

// `below[limit][at]` has the names whose byte at `at` is under the limit.
pub type Roster { pub readonly names: List<Name>, below: List<Row> }
  claim @names.size <= max_projectors and @below.size == 257
  claim every limit, row in @below { is_row(row, @names, limit) }

spec fn is_row(row: Row, names: [Name], limit: Int) -> Bool {
  every at in 0..max_name_size {
    every place, name in names { row[at].has(place) == (at < name.size and name[at] < limit) }
  }
}

pub fn Roster.new(names: [Name]) -> Roster {
  require names.size <= max_projectors
  claim result.names == names

  Roster { names, below: List.filled_by(257, limit => row_for(names, limit)) }
}

fn row_for(names: [Name], limit: Int) -> Row {
  proved require names.size <= max_projectors
  claim is_row(result, names, limit)

  var row: Row = [nobody; max_name_size]
  for at in 0..max_name_size { row[at] = group_below(names, at, limit) }
  row
}

fn group_below(names: [Name], at: Size, limit: Int) -> Group {
  proved require names.size <= max_projectors
  claim every place, name in names { result.has(place) == (at < name.size and name[at] < limit) }

  var group = nobody
  for place, name in names {
    if at < name.size and name[at] < limit { group = group.plus(only(place)) }
  }

  group
}

// Returns the names whose byte at `at` is from `low` to `high`.
pub fn Roster.having(self, at: Int, low: u8, high: u8) -> Group {
  proved require 0 <= at < max_name_size
  claim every place, name in @names {
    result.has(place) == (at < name.size and low <= name[at] <= high)
  }

  @below[Int(high) + 1][at].minus(@below[low][at])
}

// Returns the names that have the word at `start`.
pub fn Roster.spelling(self, start: Int, word: [u8]) -> Group {
  proved require 0 <= start <= max_name_size - word.size
  claim every place, name in @names {
    if start + word.size <= name.size {
      result.has(place) == (name.bytes[start..start + word.size] == word)
    }
  }

  var group = everybody
  for at, byte in word { group = group.within(@having(start + at, byte, byte)) }
  group
}

// Returns the names that are in the group for their own size.
pub fn Roster.ending(self, by_size: [Group; max_name_size + 1]) -> Group {
  claim every place, name in @names { result.has(place) == by_size[name.size].has(place) }

  var group = nobody
  for place, name in @names { group = group.plus(by_size[name.size].within(only(place))) }
  group
}
