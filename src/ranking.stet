// Which of two circuits matters more to the plan.
import ../share/risk { risk_window }
import ./wiring { Node }

// A building only gives up its heat if it would last this much longer than the one that gets it.
// Otherwise the two would be swapped back and forth.
const swap_margin = 1h

// The most urgent sorts first.
pub fn urgency(node: Node) -> (Bool, Duration) { (node.time_left is none, node.time_left else 0s) }

// The one that can best be spared sorts last.
pub fn priority(node: Node) -> (Bool, Bool, (Bool, Duration)) {
  (not node.is_vital, node.is_given_up, urgency(node))
}

pub fn may_give_way(node: Node, goal: Node) -> Bool {
  if node.is_given_up { return true }
  if node.is_vital != goal.is_vital { return goal.is_vital }
  goal_left = goal.time_left else return false
  goal_left <= risk_window
    and (node.time_left.map(left => left >= max(0s, goal_left) + swap_margin) else true)
}
