fn matching(pattern: Str, names: Str) -> Text {
  [part] = parse("/{pattern}") else panic("the pattern has several parts")
  selected(part, Roster(names.words().map(name => name))).join(" ")
}

fn selected(part: Part, roster: Roster) -> List<Name> {
  group = part.select(roster)
  var names = List<Name>()
  for place, name in roster.names {
    if group.has(place) { names.push(name) }
  }

  names
}

test "plain characters match only the whole name, in the same case" {
  expect matching("left", "left Left lef left2 cleft") == "left"
  expect matching(each("", "a]", "a}", "a,b"), "a b") == ""
}

test "? is one character, and * is any number" {
  expect matching("p?", "p p1 p12 q1") == "p1"
  expect matching("p*", "p p1 p12 q1") == "p p1 p12"
  expect matching("*ab", "ab aab abab aba") == "ab aab abab"
  expect matching("a**?b", "ab axb axyb") == "axb axyb"
}

test "brackets list characters and ranges, and a leading ! negates them" {
  expect matching("[13-5]", "1 2 3 4 5 6 - 13") == "1 3 4 5"
  expect matching("[!13-5]", "1 2 3 5 6 ! 22") == "2 6 !"
  expect matching(each("[a-]", "[-a]"), "a b -") == "a -"
  expect matching("[a!]", "a b !") == "a !"
  expect matching("[a-c-e]", "b d e -") == "b e -"
  expect matching("[*?]", "a") == ""
}

test "braces list words, which may be empty or begin with each other" {
  expect matching(`{left,right}`, "left right leftright middle") == "left right"
  expect matching(`{a,ab}c`, "ac abc abbc") == "ac abc"
  expect matching(`p{,1}`, "p p1 p11") == "p p1"
  expect matching(`{a*,b}`, "a ab b") == "b"
}

test "a pattern is split at every slash" {
  expect parse("/a/*/c").size == 3 and parse("//a/").size == 3
  expect parse(`/{a/b,c}`) fails :unclosed_brace
}

test "a pattern with no clear meaning is refused" {
  expect parse("/[ab") fails :unclosed_bracket
  expect parse(`/{a,b`) fails :unclosed_brace
  expect parse(each("/[]", "/[!]")) fails :empty_brackets
  expect parse(each("/[z-a]", "/[!z-a]")) fails :backward_range
}

test "a pattern that would stall a backtracking matcher is answered" {
  name = "a".repeat(max_name_size)
  expect matching("{"*a".repeat(16)}*b", name) == ""
  expect matching(`*{a,}`.repeat(10_000), name) == name
}

// A backtracking matcher that follows the words of OSC 1.0, for patterns that are well formed.
fn model_matches(pattern: Str, name: Str) -> Bool {
  first = pattern.get(0) else return name.is_empty()
  if first == '*' {
    return model_matches(pattern[1..], name) or (name != "" and model_matches(pattern, name[1..]))
  }

  if first == '{' {
    close = pattern.find('}') else panic("unclosed")
    return pattern[1..close].split(',').any(word => {
      name.starts_with(word) and model_matches(pattern[close + 1..], name[word.size..])
    })
  }

  character = name.get(0) else return false
  if first == '[' {
    close = pattern.find(']') else panic("unclosed")
    is_wanted = if pattern[1] == '!' {
      not model_lists(pattern[2..close], character)
    } else {
      model_lists(pattern[1..close], character)
    }

    return is_wanted and model_matches(pattern[close + 1..], name[1..])
  }

  (first == '?' or first == character) and model_matches(pattern[1..], name[1..])
}

fn model_lists(list: Str, character: u8) -> Bool {
  if list.size >= 3 and list[1] == '-' {
    return list[0] <= character <= list[2] or model_lists(list[3..], character)
  }

  list != "" and (list[0] == character or model_lists(list[1..], character))
}

fn joins(pieces: [Text], most: Int) -> List<Text> {
  if most == 0 { return [""] }
  [""] + joins(pieces, most - 1).flat_map(start => pieces.map(piece => "{start}{piece}"))
}

test "every short pattern agrees with the model on every short name" {
  pieces: List<Text> = ["a", "b", "*", "?", "[a-b]", "[!a]", "[b-]", `{a,ab}`, `{,-b}`]
  rosters = joins(["a", "b", "-"], 4).chunks(64).map(names => Roster(names.map(name => name)))
  for pattern in joins(pieces, 4) {
    part = parse_part(pattern)
    for roster in rosters {
      expect selected(part, roster) == roster.names.filter(name => model_matches(pattern, name))
    }
  }
}
