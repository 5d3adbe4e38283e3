// What the screens share.
import avatar { Avatar }
import drafts
import icons { Icon }
import router
import widgets/dialog
import widgets/toasts
import widgets/tooltips
import ../../src/account
import ../../src/to_check
import ./sign_in { SignInAgain }

const app_name = "When the River Is Right"

// Goes around every screen.
pub view Layout(children: view()) {
  <title>{app_name}</title>
  if Server.session_ended { <SignInAgain/> }

  // An invisible screen keeps its typing and its scroll position.
  <div class.signed-out={Server.session_ended}>children()</div>

  // The last title wins, and the screen's may be private.
  if Server.session_ended { <title>"Sign in again"</title> }
}

// Goes around the screens that need no account.
pub view Plain(children: view()) in Layout { <Doorstep>children()</Doorstep> }

pub view Doorstep(children: view()) {
  <div class="doorstep">
    <div class="motto">
      <Icon name={icons.waves}/>
      <p class="name">{app_name}</p>
      <p>"Go out when the river stands at a level that nobody has measured lately."</p>
    </div>
    <main class="stack">children()</main>
  </div>
}

// Goes around the screens that need an account.
pub view Shell(children: view()) in Layout {
  live name = await Server.account.my_name()
  live is_hydrologist = await Server.account.is_hydrologist()
  live to_check_count = await Server.to_check.count()

  // Shows what colleagues do, as they do it.
  task live { await Server.follow_changes() }

  <div class="shell">
    <header>
      <a class="brand" href="/" aria-label={app_name}>
        <Icon name={icons.waves}/><span class="app-name">{app_name}</span>
      </a>
      <nav>
        <a href="/" aria-current={current("")}><Icon name={icons.clipboard_list}/>"Jobs"</a>
        <a href="/gaps" aria-current={current("gaps")}>
          <Icon name={icons.chart_no_axes_gantt}/>"Gaps"
        </a>
        <a href="/stations" aria-current={current("stations")}>
          <Icon name={icons.map_pin}/>"Stations"
        </a>
        <a href="/visits" aria-current={current("visits")}>
          <Icon name={icons.footprints}/>"Visits"
        </a>
        <a href="/to-check" aria-current={current("to-check")}>
          <Icon name={icons.search_check}/>"To check"
          if @to_check_count > 0 { <span class="badge count">"{@to_check_count}"</span> }
        </a>
        if @is_hydrologist {
          <a href="/readings" aria-current={current("readings")}>
            <Icon name={icons.ruler}/>"Readings"
          </a>
          <a href="/people" aria-current={current("people")}><Icon name={icons.users}/>"People"</a>
        }
      </nav>
      <div class="row">
        <a class="me" href="/account" aria-label="Your account">
          <Avatar name={@name}/><span>{@name}</span>
        </a>
        <button class="ghost small" on.click={Server.sign_out("/")}>"Sign out"</button>
      </div>
    </header>
    <main class="flow">
      children()
      <drafts.UnsavedDrafts/>
    </main>
  </div>
  <dialog.ConfirmDialog/>
  <toasts.ToastList/>
  <tooltips.Tooltips/>
}

fn current(section: Str) -> Literal? {
  if (router.segments().first() else "") == section { "page" } else { none }
}

// An input and its label. If what's typed is refused, Stet puts the reason after the label, inside
// the div.
pub view Field(label: Str, hint: Str = "", ...input) {
  <div>
    <label>
      {label}
      <input aria-label={label} .../>
      if not hint.is_empty() { <small>{hint}</small> }
    </label>
  </div>
}

// This resets the form that it's in, or else its draft would be back when the form next opens.
pub view CancelButton(on.cancel) {
  <button
    type="button"
    on.click={
      form.reset()
      on.cancel()
    }
  >
    "Cancel"
  </button>
}
