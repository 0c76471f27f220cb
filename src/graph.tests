import ./block { Certificate }

// Draws a tree in which the block of round 1, 2 and so on has the given round's as its parent.
fn sketch(parents: [Round]) -> List<Text> {
  blocks = List.filled_by(parents.size, at => {
    certificate = Certificate { block: BlockId { round: parents[at] }, signers: [] }
    Block { id: BlockId { round: at + 1 }, certificate, requests: [] }
  })

  var graph = Graph(blocks), lines = List<Text>()
  for round in 0..=parents.size {
    rows = graph.draw(BlockId { round }, "{round % 10}")
    lines.push(rows.block)
    if rows.fork is some(fork) { lines.push(fork) }
  }

  expect graph.gap() == ""
  lines
}

expect sketch([]) == ["0"]
expect sketch([0, 1, 1, 3]) == ["0", "1", "├─2", "3", "4"]
expect sketch([0, 0, 1]) == ["0", "├─╮", "1 │", "│ 2", "3"]
expect sketch([0, 0, 1, 0]) == ["0", "├─1", "├─┼─2", "│ 3", "4"]

test "following the lines up from any block leads to its parent" (picks: List<u8>) {
  parents = List.filled_by(picks.size, at => Int(picks[at]) % (at + 1))
  grid = sketch(parents).map(line => line.char_list())
  block_rows = List.filled_by(grid.size, y => y).filter(y => grid[y].any(c => c.is_digit()))
  for at, parent in parents {
    var y = block_rows[at + 1]
    var x = grid[y].find_where(c => c.is_digit()) else panic("a block's row has its mark")
    loop {
      is_end_of_line = grid[y][x].is_digit() or grid[y][x] == '╮'
      if is_end_of_line and grid[y].find('├') is some(start) { x = start }
      y -= 1
      if grid[y][x].is_digit() { break }
      expect grid[y][x] is '│' | '├' | '┼' | '╮'
    }

    expect y == block_rows[parent]
  }
}
