// The address patterns of OSC 1.0.
part proofs/pattern

import ./roster { Group, Name, Roster, Row, everybody, max_name_size, nobody }

// The ASCII characters that are in one of the ranges, or if it's negated, in none.
data Characters { ranges: List<(u8, u8)>, is_negated: Bool }

spec fn Characters.has(self, c: u8) -> Bool {
  c < 128 and @ranges.any(range => range.0 <= c <= range.1) != @is_negated
}

type Token =
  | any_run                   // *
  | any_character             // ?
  | character_in(Characters)  // [a-z] or [!a-z]
  | word_in(List<List<u8>>)   // {left,right}, or plain characters as a single word

// One part of a pattern, between two slashes. No wildcard reaches beyond its part.
pub type Part { tokens: List<Token> }

pub table BadPattern | reason: Str {
  unclosed_bracket   | "a [ isn't closed"
  unclosed_brace     | "a \{ isn't closed"
  empty_brackets     | "a [] lists no characters"
  backward_range     | "a range runs backward"
}

const wildcards = ascii_set("*?[\{")

pub spec fn parts_of(pattern: [u8]) -> List<List<u8>> {
  (if pattern is ['/', ..] { pattern[1..] } else { pattern }).parts('/')
}

// What OSC 1.0 says that the text of one part matches.
pub spec fn text_matches(text: [u8], name: [u8]) -> Bool {
  decreases text.size

  first = text.first() else return name.is_empty()
  match first {
    '*' => any cut in 0..name.size + 1 { text_matches(text[1..], name[cut..]) }
    '?' => name.size > 0 and text_matches(text[1..], name[1..])
    '[' => text[1..].cut(']') is (inside, some(rest))
      and name.size > 0
      and brackets_allow(inside, name[0])
      and text_matches(rest, name[1..])
    '{' => text[1..].cut('}') is (inside, some(rest)) and any word in inside.parts(',') {
      word.is_prefix_of(name) and text_matches(rest, name[word.size..])
    }
    else => name.first() == first and text_matches(text[1..], name[1..])
  }
}

spec fn brackets_allow(inside: [u8], c: u8) -> Bool {
  c < 128 and if inside is ['!', ..] { not lists(inside[1..], c) } else { lists(inside, c) }
}

spec fn lists(list: [u8], c: u8) -> Bool {
  match list {
    [low, '-', high, ..] => low <= c <= high or lists(list[3..], c)
    [only, ..] => only == c or lists(list[1..], c)
    else => false
  }
}

spec fn is_plain(word: [u8]) -> Bool {
  every c in word { c is not ('*' | '?' | '[' | '{') }
}

// A painter who spells out a name reaches that name alone, and a lone * reaches them all.
pub proof fn plain_text_matches_only_itself(text: [u8], name: [u8]) {
  claim if is_plain(text) { text_matches(text, name) == (name == text) }
  claim text_matches(['*'], name)
}

pub spec fn is_well_formed(pattern: [u8]) -> Bool {
  every text in parts_of(pattern) { is_sound_part(text) }
}

// Every bracket and brace is closed, and brackets list something, with no backward range.
spec fn is_sound_part(text: [u8]) -> Bool {
  decreases text.size

  first = text.first() else return true
  match first {
    '[' => text[1..].cut(']') is (inside, some(rest))
      and are_sound_brackets(inside)
      and is_sound_part(rest)
    '{' => text[1..].cut('}') is (_, some(rest)) and is_sound_part(rest)
    else => is_sound_part(text[1..])
  }
}

spec fn are_sound_brackets(inside: [u8]) -> Bool {
  list = if inside is ['!', ..] { inside[1..] } else { inside }
  list.size > 0 and runs_forward(list)
}

spec fn runs_forward(list: [u8]) -> Bool {
  match list {
    [low, '-', high, ..] => low <= high and runs_forward(list[3..])
    [_, ..] => runs_forward(list[1..])
    else => true
  }
}

pub spec fn Part.stands_for(self, text: [u8]) -> Bool {
  every name: Name { @describes(name.bytes) == text_matches(text, name.bytes) }
}

// Returns the parts of a pattern such as "/projector/*/scale".
pub fn parse(pattern: Str) -> List<Part> fails BadPattern {
  claim succeeds == is_well_formed(pattern.bytes)
  claim if succeeds {
    result.size == parts_of(pattern.bytes).size
      and every at, text in parts_of(pattern.bytes) { result[at].stands_for(text) }
  }

  pattern.trim_prefix("/").split('/').map(text => parse_part(text))
}

fn parse_part(text: [u8]) -> Part fails BadPattern {
  claim succeeds == is_sound_part(text)
  claim if succeeds { result.stands_for(text) }

  var tokens = List<Token>(), rest = text
  while not rest.is_empty() {
    decreases rest.size
    invariant is_sound_part(text) == is_sound_part(rest)
    invariant every name: Name {
      text_matches(text, name.bytes) == resumes(tokens, rest, name.bytes)
    }

    (token, after) = parse_token(rest)
    prove every name: Name {
      resumes(tokens + [token], after, name.bytes) == resumes(tokens, rest, name.bytes)
    } by {
      one_more_token(tokens, token, rest, after, name.bytes)
    }

    tokens.push(token)
    rest = after
  }

  Part { tokens }
}

// Returns the first token, and the text after it.
fn parse_token(text: [u8]) -> (Token, [u8]) fails BadPattern {
  proved require text.size > 0
  claim if succeeds {
    is_first_token(result.0, text, result.1) and result.1.size < text.size
  }

  claim is_sound_part(text) == (succeeds and is_sound_part(result.1))

  match text {
    ['*', ..] => (:any_run, text[1..])
    ['?', ..] => (:any_character, text[1..])
    ['[', ..] => {
      (inside, after) = text[1..].cut(']')
      rest = after else fail :unclosed_bracket
      (:character_in(parse_characters(inside)), rest)
    }
    ['{', ..] => {
      (inside, after) = text[1..].cut('}')
      rest = after else fail :unclosed_brace
      (:word_in(inside.split(',').map(word => copy word)), rest)
    }
    else => {
      end = text.find_in(wildcards) else text.size
      proof plain_characters_are_sound(text, end)
      (:word_in([copy text[..end]]), text[end..])
    }
  }
}

// OSC gives no meaning to [!] or [!z-a], and to guess at one could move every grid.
fn parse_characters(inside: [u8]) -> Characters fails BadPattern {
  claim succeeds == are_sound_brackets(inside)
  claim if succeeds {
    every c: u8 { result.has(c) == brackets_allow(inside, c) }
  }

  is_negated = inside.starts_with("!")
  var rest = if is_negated { inside[1..] } else { inside }, ranges = List<(u8, u8)>()
  if rest.is_empty() { fail :empty_brackets }

  spec list = rest
  while rest is [low, ..] {
    invariant every c: u8 {
      lists(list, c) == (ranges.any(range => range.0 <= c <= range.1) or lists(rest, c))
    }

    if rest is [_, '-', high, ..] {
      if high < low { fail :backward_range }
      ranges.push((low, high))
      rest = rest[3..]
    } else {
      ranges.push((low, low))
      rest = rest[1..]
    }
  }

  Characters { ranges, is_negated }
}

// What OSC 1.0 says that each kind of token matches.
spec fn accepts(token: Token, piece: [u8]) -> Bool {
  match token {
    :any_run => true
    :any_character => piece.size == 1
    :character_in(set) => piece.size == 1 and set.has(piece[0])
    :word_in(words) => any word in words { word == piece }
  }
}

// Whether the name's first `end` bytes can be cut into one piece for each of the first `count`
// tokens.
spec fn fits(tokens: [Token], count: Int, name: [u8], end: Int) -> Bool {
  if not (0 < count <= tokens.size and 0 <= end <= name.size) { return count == 0 and end == 0 }
  any cut in 0..end + 1 {
    fits(tokens, count - 1, name, cut) and accepts(tokens[count - 1], name[cut..end])
  }
}

pub spec fn Part.describes(self, name: [u8]) -> Bool {
  fits(@tokens, @tokens.size, name, name.size)
}

// For each length, the names that the tokens so far match that much of the start of.
type Ends = [Group; max_name_size + 1]

// Returns the names that the part matches. It follows every way of matching at once, since
// backtracking could take years on *a*a*a*…, and every name at once, since cues that are due wait
// while a packet is checked.
pub fn Part.select(self, roster: Roster) -> Group {
  claim every place, name in roster.names { result.has(place) == @describes(name.bytes) }
  claim never panics
  claim terminates

  var ends: Ends = [nobody; max_name_size + 1]
  ends[0] = everybody
  for count, token in @tokens {
    invariant every place, name in roster.names {
      every end in 0..name.size + 1 {
        ends[end].has(place) == fits(@tokens, count, name.bytes, end)
      }
    }

    ends = token.advance(ends, roster)
  }

  roster.ending(ends)
}

fn Token.advance(self, starts: Ends, roster: Roster) -> Ends {
  claim every place, name in roster.names {
    every end in 0..name.size + 1 {
      result[end].has(place) == any cut in 0..end + 1 {
        starts[cut].has(place) and accepts(self, name.bytes[cut..end])
      }
    }
  }

  var ends: Ends = [nobody; max_name_size + 1]
  match self {
    :any_run => {
      ends[0] = starts[0]
      for at in 0..max_name_size { ends[at + 1] = ends[at].plus(starts[at + 1]) }
    }
    :any_character => for at in 0..max_name_size { ends[at + 1] = starts[at] }
    :character_in(set) => for at, group in set.select(roster) {
      ends[at + 1] = starts[at].within(group)
    }
    :word_in(words) => for _done, word in words {
      invariant every place, name in roster.names {
        every end in 0..name.size + 1 {
          ends[end].has(place)
            == any earlier in words[.._done] { leads_to(starts, earlier, place, name.bytes, end) }
        }
      }

      add_ends_of(word, edit ends, starts, roster)
    }
  }

  ends
}

// Whether the name has the word just before `end`, and was matched up to that word.
spec fn leads_to(starts: Ends, word: [u8], place: Int, name: [u8], end: Int) -> Bool {
  word.size <= end <= min(name.size, max_name_size)
    and starts[end - word.size].has(place)
    and name[end - word.size..end] == word
}

fn add_ends_of(word: [u8], edit ends: Ends, starts: Ends, roster: Roster) {
  claim every place, name in roster.names {
    every end in 0..name.size + 1 {
      ends[end].has(place)
        == ((old ends)[end].has(place) or leads_to(starts, word, place, name.bytes, end))
    }
  }

  for end in word.size..max_name_size + 1 {
    start = end - word.size
    ends[end] = ends[end].plus(starts[start].within(roster.spelling(start, word)))
  }
}

// Returns the names that have one of these characters, at each position.
fn Characters.select(self, roster: Roster) -> Row {
  claim every place, name in roster.names {
    every at in 0..name.size { result[at].has(place) == @has(name[at]) }
  }

  var listed: Row = [nobody; max_name_size]
  for _done, (low, high) in @ranges {
    invariant every place, name in roster.names {
      every at in 0..name.size {
        listed[at].has(place) == @ranges[.._done].any(range => range.0 <= name[at] <= range.1)
      }
    }

    listed = with_range(listed, low, high, roster)
  }

  var row: Row = [nobody; max_name_size]
  for at, group in listed {
    ascii = roster.having(at, 0, 127)
    row[at] = if @is_negated { ascii.minus(group) } else { ascii.within(group) }
  }

  row
}

fn with_range(listed: Row, low: u8, high: u8, roster: Roster) -> Row {
  claim every place, name in roster.names {
    every at in 0..name.size {
      result[at].has(place) == (listed[at].has(place) or low <= name[at] <= high)
    }
  }

  var row: Row = [nobody; max_name_size]
  for at, group in listed { row[at] = group.plus(roster.having(at, low, high)) }
  row
}
