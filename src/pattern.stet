// The address patterns of OSC 1.0.

pub const max_name_size = 32

// One part of an address, between two slashes.
pub type Name = Text where it.size <= max_name_size

type Token =
  | any_run                  // *
  | any_character            // ?
  | character_in(AsciiSet)   // [a-z] or [!a-z]
  | word_in(List<List<u8>>)  // {left,right}, or plain characters as a single word

// One part of a pattern, between two slashes. No wildcard reaches beyond its part.
pub type Part { tokens: List<Token> }

pub table BadPattern | reason: Str {
  unclosed_bracket   | "a [ isn't closed"
  unclosed_brace     | "a \{ isn't closed"
  empty_brackets     | "a [] lists no characters"
  backward_range     | "a range runs backward"
}

const wildcards = ascii_set("*?[\{")

// Returns the parts of a pattern such as "/projector/*/scale".
pub fn parse(pattern: Str) -> List<Part> fails BadPattern {
  pattern.trim_prefix("/").split('/').map(text => parse_part(text))
}

fn parse_part(text: [u8]) -> Part fails BadPattern {
  var tokens = List<Token>(), rest = text
  while not rest.is_empty() {
    (token, after) = parse_token(rest)
    tokens.push(token)
    rest = after
  }

  Part { tokens }
}

// Returns the first token, and the text after it.
fn parse_token(text: [u8]) -> (Token, [u8]) fails BadPattern {
  match text {
    ['*', ..] => (:any_run, text[1..])
    ['?', ..] => (:any_character, text[1..])
    ['[', ..] => {
      (inside, after) = text[1..].cut(']')
      rest = after else fail :unclosed_bracket
      (:character_in(parse_characters(inside)), rest)
    }
    ['{', ..] => {
      (inside, after) = text[1..].cut('}')
      rest = after else fail :unclosed_brace
      (:word_in(inside.split(',').map(word => copy word)), rest)
    }
    else => {
      end = text.find_in(wildcards) else text.size
      (:word_in([copy text[..end]]), text[end..])
    }
  }
}

// OSC gives no meaning to [!] or [!z-a], and to guess at one could move every grid.
fn parse_characters(inside: [u8]) -> AsciiSet fails BadPattern {
  is_negated = inside.starts_with("!")
  var rest = if is_negated { inside[1..] } else { inside }, ranges = List<(u8, u8)>()
  if rest.is_empty() { fail :empty_brackets }

  while rest is [low, ..] {
    if rest is [_, '-', high, ..] {
      if high < low { fail :backward_range }
      ranges.push((low, high))
      rest = rest[3..]
    } else {
      ranges.push((low, low))
      rest = rest[1..]
    }
  }

  ascii_set_where(c => ranges.any(((low, high)) => low <= c <= high) != is_negated)
}

// What OSC 1.0 says that each kind of token matches.
spec fn accepts(token: Token, piece: [u8]) -> Bool {
  match token {
    :any_run => true
    :any_character => piece.size == 1
    :character_in(set) => piece.size == 1 and set.has(piece[0])
    :word_in(words) => any word in words { word == piece }
  }
}

// Whether the name's first `end` bytes can be cut into one piece for each of the first `count`
// tokens.
spec fn fits(tokens: [Token], count: Int, name: [u8], end: Int) -> Bool {
  if not (0 < count <= tokens.size and 0 <= end <= name.size) { return count == 0 and end == 0 }
  any cut in 0..end + 1 {
    fits(tokens, count - 1, name, cut) and accepts(tokens[count - 1], name[cut..end])
  }
}

pub spec fn Part.describes(self, name: [u8]) -> Bool {
  fits(@tokens, @tokens.size, name, name.size)
}

// For each length, whether the tokens so far match that much of the start of a name.
type Ends = [Bool; max_name_size + 1]

// This follows every way of matching at once, since backtracking could take years on *a*a*a*….
pub fn Part.matches(self, name: Name) -> Bool {
  claim result == @describes(name.bytes)

  var ends: Ends = [false; max_name_size + 1]
  ends[0] = true
  for count, token in @tokens {
    invariant every end in 0..name.size + 1 { ends[end] == fits(@tokens, count, name.bytes, end) }

    ends = token.advance(ends, name.bytes)
    if not ends.has(true) {
      proof no_match_recovers(@tokens, count + 1, @tokens.size, name.bytes)
      return false
    }
  }

  ends[name.size]
}

proof fn no_match_recovers(tokens: [Token], count: Int, later: Int, name: [u8]) {
  require 0 <= count <= later <= tokens.size
  require every end in 0..name.size + 1 { not fits(tokens, count, name, end) }
  claim every end in 0..name.size + 1 { not fits(tokens, later, name, end) }

  if later > count { no_match_recovers(tokens, count, later - 1, name) }
}

fn Token.advance(self, starts: Ends, name: [u8]) -> Ends {
  require name.size <= max_name_size
  claim every end in 0..name.size + 1 {
    result[end] == any cut in 0..end + 1 { starts[cut] and accepts(self, name[cut..end]) }
  }

  var ends: Ends = [false; max_name_size + 1]
  match self {
    :any_run => {
      ends[0] = starts[0]
      for at in 0..name.size { ends[at + 1] = ends[at] or starts[at + 1] }
    }
    :any_character => for at in 0..name.size { ends[at + 1] = starts[at] }
    :character_in(set) => for at in 0..name.size { ends[at + 1] = starts[at] and set.has(name[at]) }
    :word_in(words) => for end in 0..name.size + 1 {
      ends[end] = words.any(word => {
        word.size <= end and starts[end - word.size] and name[end - word.size..end] == word
      })
    }
  }

  ends
}
