// Reads a board as the server sends it, and puts a plan in words.
import ../board { Board, Row }
import ../step { Step }

pub fn is_on(row: Row) -> Bool { row.status is :on | :starting(_) }

pub fn is_any_freezing(board: Board) -> Bool {
  board.buildings.any(it => it.freezes_at is some(moment) and moment <= board.now)
}

// This gives text such as "off Trace, on Fan, on Trace".
pub fn plan_of(board: Board) -> Text { in_words(board.steps, i => board.rows[i].name) }

pub fn in_words(steps: [Step], name_of: fn(Size) -> Text) -> Text {
  steps.map(step => step_in_words(step, name_of(step.circuit))).join(", ")
}

pub fn step_in_words(step: Step, name: Str) -> Text {
  "{if step.to_on { "on" } else { "off" }} {name}"
}
