// Reads findings as a person would, to see that no name or category can pass for something else.

import json
import miner { BadClock, ClockFault, Finding, MixedField }

import ./rows { everywhere, gap, linear, when }

type Token = name(Text) | number(Text) | symbol(Char)

fn is_in_word(c: Char) -> Bool {
  c is 'a'..='z' | 'A'..='Z' | '0'..='9' | '_' | '.' or (Int(c) > 127 and not c.is_space())
}

// A name is a word that doesn't start as a number does, or else anything in quotes.
fn tokens(line: Str) -> List<Token> {
  chars = line.char_list()
  var found = List<Token>(), start = 0
  while start < chars.size {
    var end = start + 1
    if chars[start] == '"' {
      while end < chars.size and chars[end] != '"' {
        end += if chars[end] == '\\' { 2 } else { 1 }
      }

      end += 1
      expect end <= chars.size
      found.push(:name(json.decode<Text>(text_of(chars[start..end]))))
    } else if is_in_word(chars[start]) {
      while end < chars.size and is_in_word(chars[end]) { end += 1 }
      word = text_of(chars[start..end])
      found.push(if chars[start] is '0'..='9' | '.' { :number(word) } else { :name(word) })
    } else if chars[start] != ' ' {
      found.push(:symbol(chars[start]))
    }

    start = end
  }

  found
}

fn text_of(chars: [Char]) -> Text { chars.map(c => "{c}").join("") }

// Has the name in each place where a field or a category can be.
fn lines_naming(name: Str) -> List<Text> {
  findings: List<Finding> = [
    when(name, name, :range("other", 1, 2)),
    everywhere(:one_of(name, Set())),
    everywhere(:one_of(name, Set<Text>.of([name]))),
    everywhere(:one_of(name, Set<Text>.of([name, "other"]))),
    everywhere(:range(name, -1, 2)),
    everywhere(:range(name, 2, 2)),
    everywhere(:ordering(name, name, true)),
    everywhere(linear([(-1, name), (1, "other")], 1)),
    everywhere(linear([(3, name), (1, name)], 0)),
    everywhere(gap(name, name, -1, 2)),
    everywhere(gap(name, name, 2, 2)),
  ]

  findings.map(finding => "{finding}")
    + ["{MixedField { field: name }}"]
    + ClockFault.all.map(fault => "{BadClock { field: name, fault }}")
}

fn expect_reads_as_itself(name: Str) {
  // That would make a list of two categories into a list of one.
  if name == "other" { return }

  plain_lines = lines_naming("NAME")
  for at, line in lines_naming(name) {
    expect not line.chars.any(c => c.is_unsafe_to_print())
    expect tokens(line) == tokens(plain_lines[at])
      .map(token => if token == :name("NAME") { :name(name) } else { token })
  }
}

test "any name reads as itself, and leaves the rest of the line as it was" (name: Text) {
  expect_reads_as_itself(name)
}

test "so does any name that's made of two awkward parts" {
  parts: List<Text> = ["", "a", "7", ".", " ", "-", "*", ":", "\"", "\\", "é"]
    + ["\n", "\u{85}", "\u{2028}", "\u{202e}", "\u{10fe80}"]

  for first in parts {
    for second in parts { expect_reads_as_itself("{first}{second}") }
  }
}
