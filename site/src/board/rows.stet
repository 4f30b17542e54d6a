// What the board's parts ask about a row. The page only gets the server's types, and not their
// methods.
import ../../../src/board { Row }

// A circuit that's still starting is on too.
pub fn is_on(row: Row) -> Bool { row.status is :on | :starting(_) }
