// Describes each copy of the manuscript, what it's waiting for, and its clashes.
import json
import ./clashes { clashes_in }
import ./clashes/touched { Wording, wording_of }
import ./held_up { missing_characters, words_after }
import ./identity { Author, Id }
import ./replica { Replica }
import ./sequence { text_of }
import ./simulator { Simulator }

// The most characters that are quoted on each side of a clash.
const context_size = 20

// Characters that a copy has never received, with consecutive clocks, and all that they hold up.
data Gap { first: Id, last: Id, insertions: Size = 0, deletions: Size = 0 }

// Returns a heading, and then a few lines for each laptop.
pub fn describe(simulator: Simulator, names: [Text]) -> List<Text> {
  var lines: List<Text> = ["tick {simulator.now}: {verdict(simulator)}"]
  width = names.map(name => name.char_count()).max() else 0
  indent = " ".repeat(width + 4)
  for author, laptop in simulator.laptops {
    label = "  {names[author].pad_end(width)}  "
    node = laptop.node else {
      lines.push("{label}(crashed)")
      continue
    }

    var notes = List<Text>()
    if not simulator.network.is_online(author) { notes.push("offline") }
    lacking = simulator.count_lacking(node)
    if lacking > 0 {
      notes.push("lacks {lacking.with_noun("operation", "operations")}")
    }

    clash_count = clashes_in(node.replica).size
    if clash_count > 0 { notes.push(clash_count.with_noun("clash", "clashes")) }
    suffix = if notes.is_empty() { "" } else { "  ({notes.join(", ")})" }
    lines.push(label + quote(node.replica.text()) + suffix)
    for gap in gaps(node.replica) {
      lines.push(indent + gap.describe(names))
      for clock in gap.first.clock..=gap.last.clock {
        missing = Id { ..gap.first, clock }
        words = text_of(words_after(node.replica, missing))
        if words != "" {
          lines.push("{indent}  after {name_of(missing, names)}: {quote(words)}")
        }
      }
    }
  }

  lines
}

// Returns a heading, and then a line for each clash in this author's copy, with its edits below it.
pub fn describe_clashes(simulator: Simulator, author: Author, names: [Text]) -> List<Text> {
  replica = simulator.running_node(author).replica
  (found, visible) = (clashes_in(replica), replica.sequence.visible())
  count = found.size.with_noun("clash", "clashes")
  var lines: List<Text> = ["tick {simulator.now}: {names[author]} has {count}"]
  for index, clash in found {
    (from, to) = (clash.stretch.from, clash.stretch.to)
    parts = [
      visible[..from].last_items(context_size),
      visible[from..to],
      visible[to..].first_items(context_size),
    ]

    quoted = parts.map(characters => quote(text_of(characters)))
    lines.push("  {index + 1} at {from}..{to}: {quoted.join(" ")}")
    for id in clash.edits {
      lines.push("    {names[id.origin.author]} {describe_edit(wording_of(replica, id))}")
    }
  }

  lines
}

fn describe_edit(wording: Wording) -> Text {
  if wording.removed.is_empty() { return "inserted {quote(wording.typed)}" }
  if wording.typed.is_empty() { return "deleted {quote(wording.removed)}" }
  "replaced {quote(wording.removed)} with {quote(wording.typed)}"
}

// Shows prose on one line, as a script would spell it. JSON leaves some characters alone that could
// control the terminal, so those are escaped too.
pub fn quote(text: Str) -> Text {
  var quoted = ""
  for symbol in json.quote(text).chars {
    if symbol.is_unsafe_to_print() {
      var units = List<u16>()
      units.extend_utf16("{symbol}")
      for unit in units { quoted.add(`\u` + Int(unit).hex(4)) }
    } else {
      quoted.push_char(symbol)
    }
  }

  quoted
}

fn verdict(simulator: Simulator) -> Str {
  texts = simulator.laptops.filter_map(laptop => laptop.node?.replica.text())
  if texts.is_empty() { return "every laptop is crashed" }
  if texts.any(text => text != texts[0]) { return "the copies differ" }
  if texts.size < simulator.laptops.size { "the running copies agree" } else { "the copies agree" }
}

fn gaps(replica: Replica) -> List<Gap> {
  var found = List<Gap>()
  for id in missing_characters(replica) {
    follows_last =
      found.last() is some(gap) and gap.last.origin == id.origin and gap.last.clock + 1 == id.clock
    if not follows_last { found.push(Gap { first: id, last: id }) }
    found[found.size - 1].extend_to(id, replica)
  }

  found
}

// Counts the operations that wait for this character, those that wait for them, and so on.
fn Gap.extend_to(edit self, missing: Id, replica: Replica) {
  @last = missing
  var absent: List<Id> = [missing]
  while absent.pop() is some(id) {
    operations = replica.waiting.get(id) else continue
    for operation in operations {
      match operation.change {
        :delete(_) => @deletions += 1
        :insert(_, _) | :replace(_, _) => {
          @insertions += 1
          absent.push(operation.id)
        }
        :resolve(_) => panic("a resolve waits for nothing")
      }
    }
  }
}

fn Gap.describe(self, names: [Text]) -> Text {
  var characters = name_of(@first, names)
  if @last != @first { characters += "-{@last.clock}" }
  var held_up = List<Text>()
  if @insertions > 0 {
    held_up.push(@insertions.with_noun("insertion", "insertions"))
  }

  if @deletions > 0 { held_up.push(@deletions.with_noun("deletion", "deletions")) }
  "waiting for {characters}, to apply {held_up.join(" and ")}"
}

fn name_of(character: Id, names: [Text]) -> Text {
  "{names[character.origin.author]}:{character.clock}"
}
