// Lays a tree out in lanes, with a row for each block and the oldest at the top.
import ./block { Block, BlockId, Round, genesis_id }

pub type Graph {
  children: Map<BlockId, List<BlockId>>,
  reach: Map<BlockId, Round>,  // The latest round among each block and its descendants.
  lanes: List<List<BlockId>>,  // The blocks that each lane has yet to lead to.
}

// A block's row, and the one after it if a new lane has to open there.
pub data Rows { block: Text, fork: Text? = none }

// The blocks are those after genesis, in the order that they'll be drawn, with parents first.
pub fn Graph.new(blocks: [Block]) -> Graph {
  var children = Map<BlockId, List<BlockId>>()
  for block in blocks { children.get_or_insert(block.parent(), []).push(block.id) }

  var reach = Map.of(blocks, block => (block.id, block.round()))
  for block in reverse blocks {
    own = reach[block.id]
    if edit reach.get(block.parent()) is some(latest) { latest = max(latest, own) }
  }

  Graph { children, reach, lanes: [[genesis_id]] }
}

// Draws the next block, beginning with genesis.
pub fn Graph.draw(edit self, id: BlockId, mark: Str) -> Rows {
  from = @lanes.find_where(lane => lane.has(id)) else panic("a parent is drawn before its children")
  @lanes[from].retain(other => other != id)
  at = @free_lane(from)
  var rows = Rows { block: @row(from, at, mark) }

  // The child whose branch goes furthest keeps the lane, so any that come after it need another.
  children = @children.get(id) else return rows
  heir = children.reversed().max_by(child => @reach[child]) else return rows
  kept = 1 + (children.find(heir) else panic("the heir is a child"))
  @lanes[at] = children[..kept]
  if kept < children.size {
    side = @free_lane(at)
    @lanes[side] = children[kept..]
    rows.fork = @row(at, side, "╮")
  }

  rows
}

// A row with no block in it.
pub fn Graph.gap(self) -> Text {
  @lanes.map(lane => if lane.is_empty() { " " } else { "│" }).join(" ").trim_end()
}

fn Graph.free_lane(edit self, from: Size) -> Size {
  if @lanes[from..].find_where(lane => lane.is_empty()) is some(offset) { return from + offset }
  @lanes.push([])
  @lanes.size - 1
}

// A row with a mark in the lane `to`, and a line to it from the lane `from`.
fn Graph.row(self, from: Size, to: Size, mark: Str) -> Text {
  var row = ""
  for at, lane in @lanes {
    if at == to {
      row.add("{mark} ")
    } else if at == from {
      row.add("├─")
    } else if from < at < to {
      row.add(if lane.is_empty() { "──" } else { "┼─" })
    } else {
      row.add(if lane.is_empty() { "  " } else { "│ " })
    }
  }

  row.trim_end()
}
