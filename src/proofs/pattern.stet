// Why the tokens that are parsed from a pattern match just the names that its text does.
part of pattern

// Whether the text is this token, followed by `after`.
spec fn is_first_token(token: Token, text: [u8], after: [u8]) -> Bool {
  first = text.first() else return false
  match first {
    '*' => token is :any_run and after == text[1..]
    '?' => token is :any_character and after == text[1..]
    '[' => text[1..].cut(']') is (inside, some(rest))
      and after == rest
      and token is :character_in(set)
      and every c: u8 { set.has(c) == brackets_allow(inside, c) }
    '{' => text[1..].cut('}') is (inside, some(rest))
      and after == rest
      and token is :word_in(words)
      and words == inside.parts(',')
    else => token is :word_in([word]) and is_plain(word) and text == word + after
  }
}

// Whether the tokens match a start of the name, and the text that's still unread matches the rest.
spec fn resumes(tokens: [Token], unread: [u8], name: [u8]) -> Bool {
  any cut in 0..name.size + 1 {
    fits(tokens, tokens.size, name, cut) and text_matches(unread, name[cut..])
  }
}

proof fn plain_characters_are_sound(text: [u8], end: Int) {
  require 0 <= end <= text.size, is_plain(text[..end])
  claim is_sound_part(text) == is_sound_part(text[end..])

  if end > 0 { plain_characters_are_sound(text[1..], end - 1) }
}

proof fn plain_characters_match_themselves(word: [u8], after: [u8], name: [u8]) {
  require is_plain(word)
  claim text_matches(word + after, name)
    == (word.is_prefix_of(name) and text_matches(after, name[word.size..]))

  if word.size > 0 and name.size > 0 {
    plain_characters_match_themselves(word[1..], after, name[1..])
  }
}

proof fn first_token_takes_a_piece(token: Token, text: [u8], after: [u8], name: [u8], start: Int) {
  require is_first_token(token, text, after), 0 <= start <= name.size
  claim text_matches(text, name[start..]) == any end in start..name.size + 1 {
    accepts(token, name[start..end]) and text_matches(after, name[end..])
  }

  if text[0] is not ('*' | '?' | '[' | '{') and token is :word_in([word]) {
    plain_characters_match_themselves(word, after, name[start..])
  }
}

proof fn later_tokens_are_ignored(tokens: [Token], token: Token, count: Int, name: [u8]) {
  require 0 <= count <= tokens.size
  claim every end in 0..name.size + 1 {
    fits(tokens + [token], count, name, end) == fits(tokens, count, name, end)
  }

  if count > 0 { later_tokens_are_ignored(tokens, token, count - 1, name) }
}

proof fn one_more_token(tokens: [Token], token: Token, text: [u8], after: [u8], name: [u8]) {
  require is_first_token(token, text, after)
  claim resumes(tokens + [token], after, name) == resumes(tokens, text, name)

  later_tokens_are_ignored(tokens, token, tokens.size, name)
  prove every start in 0..name.size + 1 {
    text_matches(text, name[start..]) == any end in start..name.size + 1 {
      accepts(token, name[start..end]) and text_matches(after, name[end..])
    }
  } by {
    first_token_takes_a_piece(token, text, after, name, start)
  }
}
