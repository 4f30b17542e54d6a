// What the screens share.
import avatar { Avatar }
import icons { Icon }
import router
import widgets/dialog
import widgets/toasts
import widgets/tooltips
import ../../share/words
import ../../src/account
import ./board/go_ahead { GoAheadWatch }
import ./sign_in { SignInAgain }

// Goes around every screen, including the sign-in form.
pub view Layout(children: view()) {
  <title>"Blackout Restart"</title>
  if Server.session_ended { <SignInAgain/> }

  // An invisible screen keeps its typing and its scroll position.
  <div class.signed-out={Server.session_ended}>children()</div>
  <dialog.ConfirmDialog/>
  <toasts.ToastList/>
  <tooltips.Tooltips/>

  // The last title wins, and the screen's may be private.
  if Server.session_ended { <title>"Sign in again"</title> }
}

// Goes around the screens that need an account.
pub view Shell(children: view()) in Layout {
  live me = await Server.account.me()

  task live { await Server.follow_changes() }

  <div class="shell">
    <header>
      <a class="brand" href="/"><Icon name={icons.snowflake}/>"Blackout Restart"</a>
      <nav>
        <NavLink section="" href="/"><Icon name={icons.gauge}/>"Board"</NavLink>
        <NavLink section="circuits" href="/circuits"><Icon name={icons.cable}/>"Circuits"</NavLink>
        <NavLink section="log" href="/log"><Icon name={icons.scroll_text}/>"Log"</NavLink>
        if @me.rights.may_manage {
          <NavLink section="people" href="/people"><Icon name={icons.users}/>"People"</NavLink>
        }
      </nav>
      <a class="me row" href="/account" aria-label="Your account">
        <Avatar name={@me.name}/>
        <span class="wide-only">{@me.name} <small>{@me.role.title}</small></span>
      </a>
    </header>
    children()
  </div>
  <GoAheadWatch user_id={@me.id}/>
}

// `section` is the first part of the address of each screen that the link stands for.
view NavLink(section: Str, children: view(), ...a) {
  live is_current = (router.segments().first() else "") == section

  <a aria-current={if @is_current { "page" }} ...>
    children()
  </a>
}

// An input and its label. If what's typed is refused, Stet puts the reason after the label, inside
// the div.
pub view Field(label: Str, ...input) {<div><label>{label} <input .../></label></div>}

pub view WattsField(label: Str, hint: Str, ...input) {
  <div>
    <label>
      {label}
      <span class="input">
        <input aria-label={label} inputmode="numeric" required .../><span>"W"</span>
      </span>
      <small>{hint}</small>
    </label>
  </div>
}

pub view RunningLoad(watts: Int, is_measured: Bool) {
  if is_measured { <span class="badge primary">"measured"</span> " " }
  {words.watts(watts)}
}
