// Tells a technician when to close a breaker, and takes that back if its room is lost.
import widgets/toasts
import ../../../src/board { Board, Row }
import ../../../src/switching { Breaker }
import ./clocks
import ./rows { is_on }

// The least that's any use to someone who has a hand on the breaker.
const time_to_close = 3s

const toast_time = 12s

// The first two times are readings of `clocks.elapsed`, so a sleep counts against them. The watch
// only counts the time that the phone is awake, so it still warns of what happened during a sleep.
data GoAhead {
  fades_at: Duration,
  room_ends_at: Duration,
  watch_time: Duration,
  pressed: Row,      // as it was before it was recorded as on
  granted: Breaker,  // as it was afterward
}

fn GoAhead.time_left(self) -> Duration { @room_ends_at - clocks.elapsed() }

// What the technician sees of it. It's watched in all of these, until it has an `Ending`.
type State =
  | steady         // One toast gives the seconds, until it fades or the phone wakes from a sleep.
  | counting_down  // After a sleep there's a new toast each second, since its text can't change.
  | faded          // Nothing shows, but they may still be on the way to the breaker.
  | dismissed

type Ending =
  | dismissed  // They pressed OK or closed the toast.
  | expired    // The watch's time is up.
  | cancelled  // They recorded the circuit as off, or the trip, themselves.
  | withdrawn  // Its room has gone in any other way, so they're warned.

// While there's a go-ahead, these are the page's latest board and who is looking at it.
var latest: Board? = none
var viewer_id = ""

// The reply to a switch may come long after it was saved, so this asks afresh how much longer the
// server is sure to hold room for the surge.
pub fn give(pressed: Row) {
  asked = clocks.elapsed()
  fresh = await Server.board.current() catch _ { none }
  if fresh is some(board)
      and board.load.drawn <= board.load.limit
      and board.rows.first_where(row => row.id == pressed.id) is some(row)
      and row.status is :starting(until) {
    (now, room_ends_at) = (clocks.elapsed(), asked + (until - board.now))
    if room_ends_at - now >= time_to_close {
      @latest = board
      warn.stop_for(pressed.id)
      follow(pressed.id, GoAhead {
        fades_at: now + toast_time,
        room_ends_at,
        watch_time: room_ends_at - now,
        pressed,
        granted: row.breaker,
      })

      return
    }
  }

  follow.stop_for(pressed.id)
  warn(
    pressed.id,
    pressed.name,
    "There may no longer be room for its surge. If it shows as on, record it as off and start again.",
  )
}

action follow(id: Text, go_ahead: GoAhead) {
  restart if running for id

  ending = await race(
    () => await show_until_dismissed(go_ahead),
    () => await wait_until_expired(go_ahead),
    () => await wait_until_room_is_lost(go_ahead),
  )

  if ending is :withdrawn {
    warn(
      id,
      go_ahead.pressed.name,
      "Its go-ahead no longer holds. Check that the board shows it as it really is.",
    )
  }
}

// Only a toast that has a button can be taken back, by stopping its caller.
action warn(id: Text, name: Text, reason: Text) {
  restart if running for id

  text = "Leave the breaker of {name} open. {reason}"
  _ = await toasts.show_with_button(text, "Got it", kind: :error, duration: 0s)
}

// ## Showing it

fn show_until_dismissed(go_ahead: GoAhead) -> Ending {
  var state = State.steady
  loop {
    match state {
      :steady | :counting_down => state = await race(
        () => await say_to_close(go_ahead, state),
        () => await wait_until_text_is_stale(go_ahead, state),
      )
      :faded => await until false
      :dismissed => return :dismissed
    }
  }
}

// Shows one toast, and returns the state that follows if it goes.
fn say_to_close(go_ahead: GoAhead, state: State) -> State {
  // A countdown gives what will be left at the end of its second.
  left = go_ahead.time_left() - (if state is :counting_down { 1s } else { 0s })
  text =
    "{go_ahead.pressed.name} is recorded as on. Close its breaker now, within {left.seconds()} s."
  pressed_ok = await toasts.show_with_button(text, "OK", kind: :success, duration: toast_time)

  // A toast doesn't say whether its × was pressed or its time ran out. Only a steady one shows for
  // long enough to run out, and not before `fades_at`, so any other was closed by hand.
  has_run_out = not pressed_ok and state is :steady and clocks.elapsed() >= go_ahead.fades_at
  if has_run_out { :faded } else { :dismissed }
}

// A toast's own timer stops under the pointer and during a sleep, so it can't be left to that.
// Returns the state that follows.
fn wait_until_text_is_stale(go_ahead: GoAhead, state: State) -> State {
  if state is :steady {
    await clocks.stay_awake_until(go_ahead.room_ends_at)
  } else {
    await sleep(1s)
  }

  is_still_of_use = clocks.elapsed() < go_ahead.fades_at and go_ahead.time_left() >= time_to_close
  if is_still_of_use { :counting_down } else { :faded }
}

// ## Watching its room

fn wait_until_expired(go_ahead: GoAhead) -> Ending {
  await sleep(go_ahead.watch_time)
  :expired
}

fn wait_until_room_is_lost(go_ahead: GoAhead) -> Ending {
  await until @latest is some(board)
    and has_lost_room(board, go_ahead.pressed.breaker, go_ahead.granted)
  row = @latest?.rows.first_where(it => it.id == go_ahead.pressed.id) else return :withdrawn
  if is_on(row) or row.switched_by_id != @viewer_id { :withdrawn } else { :cancelled }
}

// A breaker changes with each switch, and when the blackout ends.
fn has_lost_room(board: Board, pressed: Breaker, granted: Breaker) -> Bool {
  breaker = board.rows.first_where(row => row.id == granted.circuit_id)?.breaker
  is_out_of_date = breaker == pressed
  not is_out_of_date and (breaker != granted or board.load.drawn > board.load.limit)
}

// Draw this around every screen, since a toast stays when the technician leaves the board.
pub view GoAheadWatch(user_id: Text) {
  if follow.running { <BoardFollower user_id={user_id}/> }
}

view BoardFollower(user_id: Text) {
  live board = Server.board.current()

  task pass_on {
    restart on @board

    @viewer_id = user_id
    if @board is some(board) { @latest = board }
  }
}
