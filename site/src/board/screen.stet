// The board, which everyone has open during a blackout.
import icons { Icon }
import ../../../src/access { Rights }
import ../../../src/account
import ../../../src/board { Board }
import ../layout { Shell }
import ./breakers { BreakerTable }
import ./clocks
import ./freeze_order { FreezeOrder }
import ./gauge { Gauge }
import ./guide { NextStep, StepList, VitalWarning }
import ./headers { BlackoutHeader, StandbyHeader }
import ./outlook_panel { OutlookPanel }

view BoardScreen() at "/" in Shell {
  live me = await Server.account.me()
  live board = await Server.board.current()

  <main class="flow">
    if @board is some(board) and (board.blackout is not none or not board.rows.is_empty()) {
      <LiveBoard board={board} rights={@me.rights}/>
    } else {
      <NotSetUp may_manage={@me.rights.may_manage}/>
    }
  </main>
}

view LiveBoard(board: Board, rights: Rights) {
  // This keeps the countdowns going while the server can't be reached.
  live now = clocks.server_now else board.now

  task keep_time {
    restart on board.now

    await clocks.follow(board.now)
  }

  if board.blackout is some(blackout) {
    <BlackoutHeader blackout={blackout} rows={board.rows} now={@now} rights={rights}/>
    if board.is_clock_behind {
      <p class="alert danger clock-warning" role="alert">
        "The server's clock is wrong. It's earlier than this blackout's log, so the countdowns may show too much time."
      </p>
    }
    <VitalWarning board={board}/>
    <div class="panels">
      <NextStep board={board} now={@now} may_switch={rights.may_switch}/>
      <Gauge load={board.load} rows={board.rows} now={@now}/>
      <FreezeOrder board={board} now={@now} may_manage={rights.may_manage}/>
      <StepList title="After that" board={board} first={1} now={@now}/>
    </div>
    <OutlookPanel key={blackout.id} now={@now}/>
    <BreakerTable board={board} now={@now} may_switch={rights.may_switch}/>
  } else {
    <StandbyHeader
      may_manage={rights.may_manage}
      is_warming={board.buildings.any(it => it.warmth < 100)}
    />
    <VitalWarning board={board}/>
    <div class="panels">
      <FreezeOrder board={board} now={board.now}/>
      <StepList title="The order of restoration" board={board} first={0} now={board.now}/>
    </div>
    <OutlookPanel now={board.now} is_rehearsal/>
  }
}

view NotSetUp(may_manage: Bool) {
  <div class="empty">
    <Icon name={icons.cable} class="emblem"/>
    <h1>"The station isn't set up yet"</h1>
    <p>
      "The board needs the generator's limit and a list of circuits, which the engineer enters."
    </p>
    if may_manage {
      <a class="button primary" href="/circuits">"Set up the station"</a>
    }
  </div>
}
