// Draws trees from generated numbers. A tree is a list of rows first, so that a model can build its
// own from the same ones.
import shares { Tree }

// A member is named for its position. The root comes first, and its `parent` isn't used.
pub data Row { parent: Int, can_receive: Bool }

// Who can receive in a drawn tree.
pub type Recipients =
  // Only a third of the members, so that shares travel a long way down.
  | anywhere
  // Most of those with no successors. No early taker closes off everyone after them, so paths are
  // long, and portions are pooled again and again.
  | at_the_bottom

// Each pick adds a member. It chooses a recent member as their parent, and whether they can
// receive.
pub fn drawn_rows(picks: [(u8, u8)], recipients: Recipients) -> List<Row> {
  var rows: List<Row> = [Row { parent: 0, can_receive: false }]
  for (back, mark) in picks {
    parent = rows.size - 1 - Int(back) % min(rows.size, 6)
    match recipients {
      :anywhere => rows.push(Row { parent, can_receive: mark % 3 == 2 })
      :at_the_bottom => {
        rows[parent].can_receive = false
        rows.push(Row { parent, can_receive: mark % 4 != 3 })
      }
    }
  }

  rows
}

pub fn tree_of(rows: [Row]) -> Tree {
  var tree = Tree.new("0", rows[0].can_receive)
  for position in 1..rows.size {
    tree.add("{position}", "{rows[position].parent}", rows[position].can_receive)
  }

  tree
}
