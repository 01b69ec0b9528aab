// Reads the script that a simulation plays. README.md describes the language.
import json
import scan
import ./editing { Edit, Place, Span, caret }
import ./identity { Author }
import ./network { Delay, Percent }

pub data Script { authors: List<Text>, steps: List<Step> }
pub data Step { line: Int, command: Command }

pub type Command =
  | set_network(List<Condition>)
  | set_link(a: Author, b: Author, is_up: Bool)
  | wait(ticks: u32)
  | settle
  | show
  | act(Author, Action)

pub type Condition = loss(Percent) | repeat(Percent) | delay(Delay)

pub type Action =
  | make(Edit)
  | list_clashes
  | resolve(number: Size, text: Text?)
  | set_online(Bool)
  | crash
  | crash_while_saving
  | restart
  | new_laptop
  | expect_text(Text)

pub data LineError { line: Int, message: Text }
data Mistake { message: Text }

const keywords: List<Text> = ["authors", "network", "cut", "mend", "wait", "settle", "show"]
const word_ends = ascii_set(" \t\"#")
const first_line_hint = "a script starts by naming its authors, as in: authors ann bo"

pub fn parse(text: Str) -> Script {
  var script = Script { authors: [], steps: [] }

  // `lines` drops a byte order mark, but doesn't end a line at CR alone.
  normalized = text.replace("\r\n", "\n").replace("\r", "\n")
  for index, line in normalized.lines() {
    script.add_line(index + 1, line) catch e {
      fail LineError { line: index + 1, message: e.message }
    }
  }

  if script.authors.is_empty() { fail LineError { line: 1, message: first_line_hint } }
  script
}

fn Script.add_line(edit self, line: Int, text: Str) {
  words = split_words(text)
  if words.is_empty() { return }
  if @authors.is_empty() {
    @authors = parse_authors(words)
  } else {
    @steps.push(Step { line, command: parse_command(words, @authors) })
  }
}

// A quoted text is one word, which keeps its quotes.
fn split_words(line: Str) -> List<Str> {
  var scanner = scan.new(line, scan.Comments { line: "#" }), words = List<Str>()
  while scanner.skip_to_token() is not none {
    start = scanner.offset()
    if scanner.eat("\"") {
      while not scanner.eat("\"") {
        _ = scanner.eat("\\")
        if scanner.next() is none { fail Mistake { message: "a closing quote is missing" } }
      }
    } else {
      _ = scanner.eat_until_one_of(word_ends)
    }

    words.push(scanner.text_since(start))
  }

  words
}

fn parse_authors(words: [Str]) -> List<Text> {
  if words is not ["authors", _, ..] { fail Mistake { message: first_line_hint } }
  var authors = List<Text>()
  for name in words[1..] {
    if keywords.has(name) or name.has('"') or name.char_list().any(c => c.is_unsafe_to_print()) {
      fail Mistake { message: "{name} can't be an author's name" }
    }

    if authors.has(name) { fail Mistake { message: "{name} is named twice" } }
    authors.push(name)
  }

  authors
}

fn parse_command(words: [Str], authors: [Text]) -> Command {
  match words {
    ["network", _, ..] => :set_network(parse_conditions(words[1..]))
    ["cut", a, b] | ["mend", a, b] => {
      if a == b {
        fail Mistake { message: "a link joins two different authors" }
      }

      :set_link(find_author(a, authors), find_author(b, authors), words[0] == "mend")
    }
    ["wait", ticks] => :wait(parse_ticks(ticks))
    ["settle"] => :settle
    ["show"] => :show
    else => {
      if keywords.has(words[0]) { fail unknown("command", words) }
      :act(find_author(words[0], authors), parse_action(words[1..]))
    }
  }
}

fn parse_action(words: [Str]) -> Action {
  match words {
    ["append", text] => edit_at(:end, text)
    ["insert", text, "at", position] => edit_at(:span(caret(parse_position(position))), text)
    ["insert", text, "before", phrase] => edit_at(:before(parse_phrase(phrase)), text)
    ["insert", text, "after", phrase] => edit_at(:after(parse_phrase(phrase)), text)
    ["delete", passage] => :make(Edit { place: parse_passage(passage) })
    ["replace", passage, "with", text] => edit_at(parse_passage(passage), text)
    ["clashes"] => :list_clashes
    ["resolve", number] => :resolve(parse_clash_number(number), none)
    ["resolve", number, "with", text] => :resolve(parse_clash_number(number), parse_text(text))
    ["offline"] => :set_online(false)
    ["online"] => :set_online(true)
    ["crash"] => :crash
    ["crash", "while", "saving"] => :crash_while_saving
    ["restart"] => :restart
    ["new", "laptop"] => :new_laptop
    ["expect", text] => :expect_text(parse_text(text))
    [] => fail Mistake { message: "expected an action after the author's name" }
    else => fail unknown("action", words)
  }
}

fn edit_at(take place: Place, word: Str) -> Action { :make(Edit { place, text: parse_text(word) }) }

fn parse_conditions(words: [Str]) -> List<Condition> {
  var conditions = List<Condition>()
  for pair in words.chunks(2) {
    conditions.push(match pair {
      ["loss", rate] => :loss(parse_percent(rate))
      ["repeat", rate] => :repeat(parse_percent(rate))
      ["delay", ticks] => :delay(parse_delay(ticks))
      else => fail unknown("network condition", pair)
    })
  }

  conditions
}

fn find_author(name: Str, authors: [Text]) -> Author {
  authors.find_where(author => author == name) else fail expected("an author's name", name)
}

fn parse_text(word: Str) -> Text {
  // The decoder would silently read half a surrogate pair as U+FFFD.
  if json.has_lone_surrogate(word) {
    fail Mistake {
      message: "expected whole characters, but found half a surrogate pair in: {word}",
    }
  }

  json.try_decode<Text>(word) else fail expected("text in quotes, with escapes as in JSON", word)
}

fn parse_phrase(word: Str) -> Text {
  phrase = parse_text(word)
  if phrase.is_empty() { fail expected("a phrase to look for", word) }
  phrase
}

fn parse_passage(word: Str) -> Place {
  if word.starts_with("\"") { return :phrase(parse_phrase(word)) }
  (first, some(second)) =
    word.cut_text("..") else fail expected("a phrase in quotes or a range such as 3..7", word)
  (from, to) = (parse_position(first), parse_position(second))
  if from > to { fail expected("a range that runs forward", word) }
  :span(Span { from, to })
}

fn parse_position(word: Str) -> Size { parse_size(word, "a position") }

fn parse_clash_number(word: Str) -> Size { parse_size(word, "a clash's number") }

fn parse_size(word: Str, what: Str) -> Size {
  if word.parse_digits(10) is some(number) and Size.of(number) is some(size) { return size }
  fail expected(what, word)
}

fn parse_ticks(word: Str) -> u32 {
  if word.parse_digits(10) is some(number) and u32.of(number) is some(ticks) { return ticks }
  fail expected("a number of ticks, up to {u32.max_value()}", word)
}

fn parse_delay(word: Str) -> Delay {
  (first, second) = word.cut_text("..")
  (shortest, longest) = (parse_ticks(first), parse_ticks(second else first))
  if not 1 <= shortest <= longest {
    fail expected("a delay of at least 1, such as 3 or 1..5", word)
  }

  Delay { shortest, longest }
}

fn parse_percent(word: Str) -> Percent {
  if word.strip_suffix("%")?.parse_digits(10) is some(number) and Percent.of(number) is some(rate) {
    return rate
  }

  fail expected("a rate from 0% to 100%", word)
}

fn expected(what: Str, found: Str) -> Mistake {
  Mistake { message: "expected {what}, but found: {found}" }
}

fn unknown(kind: Str, words: [Str]) -> Mistake {
  Mistake { message: "can't read this {kind}: {words.join(" ")}" }
}
