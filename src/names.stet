// How replicas, blocks and requests are written. Replicas have letters, so that they don't look
// like rounds, and after Z they go on as a spreadsheet's columns do.
import ./block { BlockId, ReplicaId, Request }

pub fn replica(id: ReplicaId) -> Text {
  require id >= 0

  letter = Char('A' + u8(id % 26))
  if id < 26 { "{letter}" } else { "{replica(id / 26 - 1)}{letter}" }
}

pub fn read_replica(name: Str) -> ReplicaId? {
  var count = 0
  for letter in name.bytes {
    if letter is not 'A'..='Z' { return none }
    count = try (try count.checked_mul(26)).checked_add(Int(letter - 'A') + 1)
  }

  if count == 0 { none } else { count - 1 }
}

// A group of replicas as an option gives it, such as "A,C".
pub fn group(ids: [ReplicaId]) -> Text { ids.map(id => replica(id)).join(",") }

pub fn read_group(text: Str) -> List<ReplicaId>? {
  var ids = List<ReplicaId>()
  for name in text.split(',') { ids.push(try read_replica(name)) }
  ids
}

// Reads a block's name just as it's drawn, such as "b4'".
pub fn read_block(name: Str) -> BlockId? {
  digits = (try name.strip_prefix("b")).cut('\'').0
  id = BlockId { round: try digits.to_int(), face: name.count("'") }
  if id.round >= 0 and id.text() == name { id } else { none }
}

pub fn replicas(ids: [ReplicaId]) -> Text { abridged(ids.sorted(), id => replica(id)) }

pub fn requests(list: [Request]) -> Text {
  abridged(list.map(request => request.number), number => Request { number }.text())
}

// Lists numbers by name, with only the ends of a long run.
fn abridged(numbers: [Int], name: fn(Int) -> Text) -> Text {
  var words = List<Text>(), start = 0
  for at, number in numbers {
    if numbers.get(at + 1) == number + 1 { continue }
    run = numbers[start..at + 1]
    if run.size > 4 { words.push("{name(run[0])}..{name(number)}") } else { words += run.map(name) }
    start = at + 1
  }

  words.join(" ")
}

expect replicas([702, 0, 25, 26, 701]) == "A Z AA ZZ AAA"
expect replicas([0, 1, 2, 3, 5, 6, 7, 8, 9, 11]) == "A B C D F..J L"
