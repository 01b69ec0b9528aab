// Slow, plain models of the prose, the waiting words and the clashes, for random sessions to be
// compared with.
import graph
import ./identity { Author, Id }
import ./operation { Operation }
import ./replica { Replica, character_of }

// What an author saw and did in one edit, noted at the time and without reading any heading. No
// symbol is typed twice, so a symbol stands for its character. A diary is a list of these, oldest
// first, and other edits go by their places in it.
pub data Entry {
  author: Author,
  operations: List<Operation>,
  before: Char?,
  after: Char?,
  removed: List<Char>,
  typed: List<Char>,
  seen: List<Int>,
  resolves: List<Int>,
}

pub fn Entry.is_held(self, replica: Replica) -> Bool {
  @operations.all(operation => replica.held.has(operation.id))
}

// Returns the symbol that its text, or else its first deletion, has to wait for.
pub fn Entry.anchor(self) -> Char? {
  @removed.first() else if @typed.is_empty() { none } else { @before }
}

// Returns the edits to the prose that have wholly taken effect.
pub fn in_effect(diary: [Entry], replica: Replica) -> List<Int> {
  var appeared = Set<Char>(), numbers = List<Int>()
  for number, entry in diary {
    if not entry.is_held(replica) { continue }
    if entry.anchor() is some(anchor) and not appeared.has(anchor) { continue }
    appeared.extend(entry.typed)
    touched = entry.removed + entry.typed
    if touched.size > 0 and touched.all(symbol => appeared.has(symbol)) { numbers.push(number) }
  }

  numbers
}

pub fn spelled(symbols: [Char]) -> Text { symbols.map(symbol => "{symbol}").join("") }

// Every character that has appeared after this anchor, hidden or not, in the textbook's order.
pub fn model_order(replica: Replica, anchor: Id? = none) -> List<Char> {
  rivals =
    replica.held.filter_map((_, each) => character_of(each)).filter(each => each.anchor == anchor)
  ranked = rivals.sorted_by(each => {
    origin = each.id.origin
    (not each.is_replacement, -each.id.clock, -Int(origin.author), -Int(origin.laptop))
  })

  var order = List<Char>()
  for rival in ranked {
    order.push(rival.symbol)
    order.append(model_order(replica, rival.id))
  }

  order
}

// A character is gone only if an author who saw it removed it.
pub fn without_removed(symbols: [Char], diary: [Entry], replica: Replica) -> List<Char> {
  removed = diary.filter(entry => entry.is_held(replica)).flat_map(entry => entry.removed)
  symbols.filter(symbol => not removed.has(symbol))
}

// For each character that hasn't arrived, what the manuscript would have after it if it had.
pub fn model_waiting_words(diary: [Entry], replica: Replica) -> List<(Id, Text)> {
  anchors = Set.of(replica.held.filter_map((_, each) => character_of(each)?.anchor))
  missing = anchors.keys().filter(id => not replica.held.has(id))
  missing.sorted_by(id => (id.origin, id.clock)).filter_map(id => {
    words = spelled(without_removed(model_order(replica, id), diary, replica))
    if words == "" { none } else { (id, words) }
  })
}

pub data ModelClash { first: Int, from: Size, to: Size, members: List<Int> }

// The rule in README.md, tried on every pair of edits.
pub fn model_clashes(diary: [Entry], replica: Replica) -> List<ModelClash> {
  (order, prose) = (model_order(replica), replica.text().char_list())
  resolves = diary.filter(entry => entry.is_held(replica)).map(entry => entry.resolves)
  counted = in_effect(diary, replica)
  var found = List<ModelClash>()
  for number in counted {
    joined = graph.reachable([number], i => counted.filter(j => {
      (a, b) = (diary[i], diary[j])
      not a.seen.has(j)
        and not b.seen.has(i)
        and (a.before == b.before or a.after == b.after or removes_from(a, b) or removes_from(b, a))
        and a.typed.size + b.typed.size > 0
        and not resolves.any(members => members.has(i) and members.has(j))
    }))

    members = joined.keys().sorted_by(i => (diary[i].author, i))
    if members.size == 1 or members[0] != number { continue }
    touched = members.flat_map(i => diary[i].removed + diary[i].typed)
    indexes = touched.map(symbol => index_in(order, symbol)).sorted()
    found.push(ModelClash {
      first: indexes[0],
      from: order[..indexes[0]].count(symbol => prose.has(symbol)),
      to: order[..indexes[indexes.size - 1] + 1].count(symbol => prose.has(symbol)),
      members,
    })
  }

  found.sorted_by(clash => (clash.first, diary[clash.members[0]].author, clash.members[0]))
}

fn removes_from(a: Entry, b: Entry) -> Bool {
  a.removed.any(symbol => b.removed.has(symbol) or symbol == b.before or symbol == b.after)
}

fn index_in(order: [Char], symbol: Char) -> Int { order.find(symbol) else panic("it has appeared") }
