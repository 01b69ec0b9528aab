// Describes each copy of the manuscript, what it's waiting for, and its clashes.
import json
import ./clashes { clashes_in }
import ./clashes/touched { Wording, wording_of }
import ./held_up { Gap, gaps }
import ./identity { Author, Id }
import ./node { Node }
import ./sequence { text_of }
import ./simulator { Simulator }

// The most characters that are quoted on each side of a clash.
const context_size = 20

// Returns a heading, and then a few lines for each laptop.
pub fn describe(simulator: Simulator, names: [Text]) -> List<Text> {
  var lines: List<Text> = ["tick {simulator.now}: {verdict(simulator)}"]
  width = names.map(name => name.char_count()).max() else 0
  for author, laptop in simulator.laptops {
    label = "  {names[author].pad_end(width)}  "
    node = laptop.node else {
      lines.push("{label}(crashed)")
      continue
    }

    lines.push(label + quote(node.replica.text()) + notes_on(simulator, author, node))
    indent = " ".repeat(width + 4)
    for gap in gaps(node.replica) { lines.append(describe_gap(gap, indent, names)) }
  }

  lines
}

// Returns what follows a copy's prose, which is nothing if all is well.
fn notes_on(simulator: Simulator, author: Author, node: Node) -> Text {
  var notes = List<Text>()
  if not simulator.network.is_online(author) { notes.push("offline") }
  lacking = simulator.count_lacking(node)
  if lacking > 0 {
    notes.push("lacks {lacking.with_noun("operation", "operations")}")
  }

  clash_count = clashes_in(node.replica).size
  if clash_count > 0 { notes.push(clash_count.with_noun("clash", "clashes")) }
  if notes.is_empty() { "" } else { "  ({notes.join(", ")})" }
}

// Returns a "waiting for" line, and then an "after" line for each character that holds up any
// words.
fn describe_gap(gap: Gap, indent: Str, names: [Text]) -> List<Text> {
  var lines: List<Text> = [
    "{indent}waiting for {name_of_gap(gap, names)}, to apply {count_held_up(gap)}",
  ]
  for each in gap.characters {
    if not each.words.is_empty() {
      lines.push("{indent}  after {name_of(each.missing, names)}: {quote(text_of(each.words))}")
    }
  }

  lines
}

fn count_held_up(gap: Gap) -> Text {
  insertions = gap.characters.sum(each => each.insertions)
  deletions = gap.characters.sum(each => each.deletions)
  var counts = List<Text>()
  if insertions > 0 { counts.push(insertions.with_noun("insertion", "insertions")) }
  if deletions > 0 { counts.push(deletions.with_noun("deletion", "deletions")) }
  counts.join(" and ")
}

fn name_of_gap(gap: Gap, names: [Text]) -> Text {
  (first, last) = (gap.characters[0].missing, gap.characters[gap.characters.size - 1].missing)
  if first == last { name_of(first, names) } else { "{name_of(first, names)}-{last.clock}" }
}

fn name_of(character: Id, names: [Text]) -> Text {
  "{names[character.origin.author]}:{character.clock}"
}

// Returns a heading, and then a line for each clash in this author's copy, with its edits below it.
pub fn describe_clashes(simulator: Simulator, author: Author, names: [Text]) -> List<Text> {
  replica = simulator.running_node(author).replica
  (found, visible) = (clashes_in(replica), replica.sequence.visible())
  count = found.size.with_noun("clash", "clashes")
  var lines: List<Text> = ["tick {simulator.now}: {names[author]} has {count}"]
  for index, clash in found {
    (from, to) = (clash.stretch.from, clash.stretch.to)
    parts = [
      visible[..from].last_items(context_size),
      visible[from..to],
      visible[to..].first_items(context_size),
    ]

    quoted = parts.map(characters => quote(text_of(characters)))
    lines.push("  {index + 1} at {from}..{to}: {quoted.join(" ")}")
    for id in clash.edits {
      lines.push("    {names[id.origin.author]} {describe_edit(wording_of(replica, id))}")
    }
  }

  lines
}

fn describe_edit(wording: Wording) -> Text {
  if wording.removed.is_empty() { return "inserted {quote(wording.typed)}" }
  if wording.typed.is_empty() { return "deleted {quote(wording.removed)}" }
  "replaced {quote(wording.removed)} with {quote(wording.typed)}"
}

// Shows prose on one line, as a script would spell it. JSON leaves some characters alone that could
// control the terminal, so those are escaped too.
pub fn quote(text: Str) -> Text {
  var quoted = ""
  for symbol in json.quote(text).chars {
    if symbol.is_unsafe_to_print() {
      var units = List<u16>()
      units.extend_utf16("{symbol}")
      for unit in units { quoted.add(`\u` + Int(unit).hex(4)) }
    } else {
      quoted.push_char(symbol)
    }
  }

  quoted
}

fn verdict(simulator: Simulator) -> Str {
  texts = simulator.laptops.filter_map(laptop => laptop.node?.replica.text())
  if texts.is_empty() { return "every laptop is crashed" }
  if texts.any(text => text != texts[0]) { return "the copies differ" }
  if texts.size < simulator.laptops.size { "the running copies agree" } else { "the copies agree" }
}
