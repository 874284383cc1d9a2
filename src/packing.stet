// Divides work among computers. The search is exact, since a first fit would sometimes shed a
// function that another division has room for.
import ./craft { Load }

// One copy of a task, and the computers that could hold it.
pub data Piece { task: Size, cost: Load, hosts: List<Size> }

// Returns a computer for each piece, so that no budget is exceeded and no computer has two copies
// of a task, or none if that can't be done. The copies of a task have to be next to each other.
pub fn pack(pieces: [Piece], budgets: [Int]) -> List<Size>? { place(pieces, budgets, []) }

// `taken` has the computers that already hold a copy of the first piece's task.
fn place(pieces: [Piece], room: [Int], taken: [Size]) -> List<Size>? {
  piece = pieces.first() else return []
  rest = pieces[1..]
  has_sibling = rest.size > 0 and rest[0].task == piece.task
  for host in piece.hosts {
    if taken.has(host) or room[host] < piece.cost { continue }
    var left = copy room
    left[host] -= piece.cost
    if place(rest, left, if has_sibling { taken + [host] } else { [] }) is some(hosts) {
      return [host] + hosts
    }
  }

  none
}
