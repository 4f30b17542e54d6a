// How much time has passed on this device, and what time it now is on the server. The device's own
// date may be wrong, so only its changes count.
import ../../../src/board

// ## The device's time

var last_read: (MonotonicTime, Moment)? = none
var passed = 0s

// The time since the first call, asleep or not. The monotonic clock may stop while a phone
// sleeps, and its date may be set back, so this goes by whichever has moved further.
pub fn elapsed() -> Duration {
  (ticks, date) = (Clock.monotonic(), Clock.now())
  if @last_read is some(last) { @passed += max(ticks - last.0, date - last.1) }
  @last_read = (ticks, date)
  @passed
}

// Waits until `elapsed` reaches `end`, or until the page wakes from a sleep.
pub fn stay_awake_until(end: Duration) {
  loop {
    before = elapsed()
    await sleep(250ms)
    if elapsed() >= min(end, before + 1s) { return }
  }
}

// ## The server's time

// A board takes less than this to arrive, as a rule.
const usual_delay = 2s

// The server's time when `elapsed` was zero.
var origin: Moment? = none

// This is none until a board has been heard.
pub var server_now: Moment? = none

// Keeps `server_now` going until it's stopped. A board may be from before a sleep, as one that Back
// shows is, so it never puts the time back by itself.
pub fn follow(board_time: Moment) {
  implied = board_time - elapsed()
  known = @origin else implied
  @origin = max(known, implied)
  if known - implied > usual_delay { ask_server() }
  loop {
    tick()
    await sleep(1s)
  }
}

fn tick() {
  time = elapsed()
  @server_now = @origin.map(it => it + time)
}

// The server's clock may have been set back, or the device's put forward. An answer can't be older
// than its question, so it settles that.
action ask_server() {
  skip if running

  asked = elapsed()
  fresh = await Server.board.current() catch _ { none }
  if fresh is some(board) { @origin = board.now - asked }
  tick()
}

// This rounds up, so that a wait that isn't over never shows as 0 s.
pub fn seconds_until(moment: Moment, now: Moment) -> Int {
  max(1, (moment - now).ms().ceil_div(1_000))
}
