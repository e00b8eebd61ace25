// What the screens share.
import avatar { Avatar }
import editing { Draft }
import icons { Icon }
import router
import widgets/dialog
import widgets/tooltips
import ../../share/days { Span }
import ../../src/account
import ../../src/stays
import ./sign_in { SignInAgain }

// Goes around every screen.
pub view Layout(children: view()) {
  <title>"Grass Until When"</title>
  if Server.session_ended { <SignInAgain/> }

  // An invisible screen keeps its typing and its scroll position.
  <div class.signed-out={Server.session_ended}>children()</div>

  // The last title wins, and the screen's may be private.
  if Server.session_ended { <title>"Sign in again"</title> }
}

// Goes around the screens that a visitor can open.
pub view Plain(children: view()) in Layout { <main class="flow narrow">children()</main> }

// Goes around the screens that need an account.
pub view Shell(children: view()) in Layout {
  live name = await Server.account.my_name()
  live waiting = await Server.stays.waiting_count()

  // Shows what other people have done meanwhile.
  task live { await Server.follow_changes() }

  <div class="shell">
    <header>
      <a class="brand" href="/"><Icon name={icons.wheat}/>"Grass Until When"</a>
      <nav>
        <a href="/" aria-current={current(["", "grass"])}>
          <Icon name={icons.sprout}/>"Find grass"
        </a>
        <a href="/stays" aria-current={current(["stays"])}>
          <Icon name={icons.calendar_range}/>
          "Stays"
          if @waiting > 0 {
            <span class="badge primary" data-tip="Waiting for your answer">"{@waiting}"</span>
          }
        </a>
        <a href="/herds" aria-current={current(["herds"])}><Icon name={icons.tags}/>"My herds"</a>
        <a href="/paddocks" aria-current={current(["paddocks"])}>
          <Icon name={icons.fence}/>"My paddocks"
        </a>
      </nav>
      <a class="row account-link" href="/account" aria-label="Your account">
        <Avatar name={@name}/>
        <span class="wide-only">{@name}</span>
      </a>
    </header>
    <main class="flow">children()</main>
  </div>
  <dialog.ConfirmDialog/>
  <tooltips.Tooltips/>
}

// A link's `aria-current`, given the first segments of the paths that it stands for.
fn current(sections: [Str]) -> Literal? {
  if sections.has(router.segments().first() else "") { "page" } else { none }
}

// An input and its label. If what's typed is refused, Stet puts the reason after the label, inside
// the div.
pub view Field(label: Str, hint: Str = "", ...input) {
  <div class="field">
    <label>{label} <input .../></label>
    if not hint.is_empty() { <small class="muted">{hint}</small> }
  </div>
}

pub view SpanFields(edit span: Draft<Span>, first_label: Str = "First day") {
  <div class="field-row">
    <Field label={first_label} type="date" value={edit @span.first} required/>
    <Field label="Last day" type="date" value={edit @span.last} required/>
  </div>
}

// One line of a `<dl class="facts">`.
pub view Fact(label: Str, children: view()) { <div><dt>{label}</dt><dd>children()</dd></div> }
