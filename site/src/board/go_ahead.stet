// Tells a technician when to close a breaker, and takes that back if its room is lost.
import widgets/toasts
import ../../../src/board { Board, Row }
import ../../../src/switching { Breaker }
import ./clocks

// The least that's any use to someone who has a hand on the breaker.
const time_to_close = 3s

const toast_time = 12s

// While there's a go-ahead, these are the page's latest board and who is looking at it.
var latest: Board? = none
var viewer_id = ""

// `pressed` is the row as it was before it was recorded as on. That reply may come long after it
// was saved, so this asks afresh how much longer the server is sure to hold room for the surge.
pub fn give(pressed: Row) {
  asked = clocks.elapsed()
  fresh = await Server.board.current() catch _ { none }
  if fresh is some(board)
      and board.load.drawn <= board.load.limit
      and board.rows.first_where(row => row.id == pressed.id) is some(row)
      and row.status is :starting(until) {
    held = until - board.now - (clocks.elapsed() - asked)
    if held >= time_to_close {
      @latest = board
      warn.stop_for(pressed.id)
      show(pressed.id, pressed, row.breaker, held)
      return
    }
  }

  show.stop_for(pressed.id)
  warn(
    pressed.id,
    pressed.name,
    "There may no longer be room for its surge. If it shows as on, record it as off and start again.",
  )
}

// Only a toast that has a button can be taken back, by stopping its caller.
action warn(id: Text, name: Text, reason: Text) {
  restart if running for id

  text = "Leave the breaker of {name} open. {reason}"
  _ = await toasts.show_with_button(text, "Got it", kind: :error, duration: 0s)
}

// The watch for lost room lasts for `held` of the time that the phone is awake, so it still warns
// of what happened during a sleep.
action show(id: Text, pressed: Row, granted: Breaker, held: Duration) {
  restart if running for id

  needs_warning = await race(
    () => {
      // If it faded by itself, the technician may still be on the way to the breaker.
      if not await say_to_close(pressed.name, held) { await sleep(held) }
      false
    },
    () => {
      await sleep(held)
      false
    },
    () => {
      await until @latest is some(board) and has_lost_room(board, pressed.breaker, granted)
      row = @latest?.rows.first_where(it => it.id == id) else return true
      row.status is :on | :starting(_) or row.switched_by_id != @viewer_id
    },
  )

  if needs_warning {
    warn(
      id,
      pressed.name,
      "Its go-ahead no longer holds. Check that the board shows it as it really is.",
    )
  }
}

// Returns whether the technician dismissed it.
fn say_to_close(name: Str, held: Duration) -> Bool {
  shown_at = clocks.elapsed()
  (fades, ends) = (shown_at + toast_time, shown_at + held)
  first: Bool? = await race(
    () => some(await toast(name, held) or clocks.elapsed() < fades),
    () => {
      await clocks.stay_awake_until(ends)
      none
    },
  )

  if first is some(is_dismissed) { return is_dismissed }

  // A toast's text can't change, so after a sleep there's a new one each second.
  while clocks.elapsed() < fades and ends - clocks.elapsed() >= time_to_close {
    is_dismissed = await race(
      () => {
        _ = await toast(name, ends - clocks.elapsed() - 1s)
        true
      },
      () => {
        await sleep(1s)
        false
      },
    )

    if is_dismissed { return true }
  }

  false
}

// Returns true if its button was pressed. Its own timer stops under the pointer.
fn toast(name: Str, left: Duration) -> Bool {
  text = "{name} is recorded as on. Close its breaker now, within {left.seconds()} s."
  await toasts.show_with_button(text, "OK", kind: :success, duration: toast_time)
}

// A breaker changes with each switch, and when the blackout ends.
fn has_lost_room(board: Board, pressed: Breaker, granted: Breaker) -> Bool {
  breaker = board.rows.first_where(row => row.id == granted.circuit_id)?.breaker
  is_out_of_date = breaker == pressed
  not is_out_of_date and (breaker != granted or board.load.drawn > board.load.limit)
}

// Draw this around every screen, since a toast stays when the technician leaves the board.
pub view GoAheadWatch(user_id: Text) {
  if show.running { <BoardFollower user_id={user_id}/> }
}

view BoardFollower(user_id: Text) {
  live board = Server.board.current()

  task pass_on {
    restart on @board

    @viewer_id = user_id
    if @board is some(board) { @latest = board }
  }
}
