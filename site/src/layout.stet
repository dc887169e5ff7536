// What goes around the screens.
import avatar { Avatar }
import drafts
import icons { Icon }
import router
import widgets/dialog
import widgets/toasts
import widgets/tooltips
import ../../src/account
import ../../src/review_queue
import ./sign_in { SignInAgain }

// Goes around every screen.
view Layout(children: view()) {
  <title>"Seepage at This Lake Level"</title>
  if Server.session_ended { <SignInAgain/> }

  // An invisible screen keeps its typing and its scroll position.
  <div class.signed-out={Server.session_ended}>children()</div>

  // The last title wins, and the screen's may be private.
  if Server.session_ended { <title>"Sign in again"</title> }
}

// Goes around the screens that a visitor may see.
pub view Plain(children: view()) in Layout {
  <main class="flow narrow plain-page">children()</main>
}

// Goes around the screens that need an account.
pub view Shell(children: view()) in Layout {
  live me = await Server.account.me()
  live waiting_count = await Server.review_queue.count()

  // Shows what other people report and decide meanwhile.
  task live { await Server.follow_changes() }

  <div class="shell">
    <header>
      <a class="brand" href="/"><Icon name={icons.dam}/>"Seepage"</a>
      <nav>
        <a href="/" aria-current={current("") else current("drains")}>
          <Icon name={icons.chart_scatter}/>"Drains"
        </a>
        <a href="/report" aria-current={current("report")}>
          <Icon name={icons.clipboard_pen}/>"Report"
        </a>
        <a href="/rounds" aria-current={current("rounds")}>
          <Icon name={icons.footprints}/>"Rounds"
        </a>
        if @me.is_engineer {
          <a href="/review" aria-current={current("review")}>
            <Icon name={icons.list_checks}/>
            "Review"
            if @waiting_count > 0 { <span class="count">{@waiting_count.with_commas()}</span> }
          </a>
          <a href="/setup" aria-current={current("setup")}>
            <Icon name={icons.settings_2}/>"Setup"
          </a>
          <a href="/people" aria-current={current("people")}><Icon name={icons.users}/>"People"</a>
        }
      </nav>
      <div class="row">
        <a class="account" href="/account" aria-label="Your account">
          <Avatar name={@me.name}/>
          <span class="account-name">{@me.name}</span>
        </a>
        <button class="ghost small" on.click={Server.sign_out("/")}>"Sign out"</button>
      </div>
    </header>
    <main class="flow">
      children()
      <drafts.UnsavedDrafts/>
    </main>
  </div>
  <dialog.ConfirmDialog/>
  <toasts.ToastList/>
  <tooltips.Tooltips delay={100ms}/>
}

fn current(section: Str) -> Literal? {
  if (router.segments().first() else "") == section { "page" } else { none }
}

// An input and its label. If what's typed is refused, Stet puts the reason after the label, inside
// the div.
pub view Field(label: Str, hint: Str = "", ...input) {
  <div class="field">
    <label>{label} <input .../></label>
    if not hint.is_empty() { <small class="muted">{hint}</small> }
  </div>
}
