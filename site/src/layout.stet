// What the screens share.
import avatar { Avatar }
import icons { Icon }
import router
import widgets/dialog
import ../../src/account { Me }
import ./sign_in { SignInAgain }

// Goes around every screen, including the one for errors.
pub view Layout(children: view()) {
  <title>"Common Lot"</title>
  if Server.session_ended { <SignInAgain/> }

  // An invisible screen keeps its typing and its scroll position.
  <div class.signed-out={Server.session_ended}>children()</div>
  <dialog.ConfirmDialog/>

  // The last title wins, and the screen's may be private.
  if Server.session_ended { <title>"Sign in again"</title> }
}

// Adds the header, and keeps the screen up to date with what other people do.
pub view Shell(children: view()) in Layout {
  live me = await Server.account.me()

  task live { await Server.follow_changes() }

  <Frame me={@me}>children()</Frame>
}

pub view Frame(me: Me?, children: view()) {
  <div class="shell">
    <header>
      <a class="brand" href="/"><Icon name={icons.dices}/>"Common Lot"</a>
      <nav>
        <a href="/" aria-current={current("/")}><Icon name={icons.scale}/>"Questions"</a>
        <a href="/decisions" aria-current={current("/decisions")}>
          <Icon name={icons.scroll_text}/>"Decisions"
        </a>
        if me?.is_manager == true {
          <a href="/new" aria-current={current("/new")}><Icon name={icons.plus}/>"Post"</a>
          <a href="/buildings" aria-current={current("/buildings")}>
            <Icon name={icons.landmark}/>"Buildings"
          </a>
        }
        if me?.is_admin == true {
          <a href="/people" aria-current={current("/people")}><Icon name={icons.users}/>"People"</a>
          <a href="/roll" aria-current={current("/roll")}>
            <Icon name={icons.clipboard_list}/>"Roll"
          </a>
        }
      </nav>
      <div class="row">
        if me is some(member) {
          <a class="account-link" href="/account" aria-label="Your account">
            <Avatar name={member.name}/>
            <span class="wide-only">{member.name}</span>
          </a>
          <button class="ghost" on.click={Server.sign_out("/")}>"Sign out"</button>
        } else {
          <a class="button" href="/sign-in">"Sign in"</a>
        }
      </div>
    </header>
    <main class="flow">children()</main>
  </div>
}

// Returns the `aria-current` of a link to `path`.
fn current(path: Str) -> Literal? {
  if "/{router.segments().join("/")}" == path { "page" } else { none }
}

// An input and its label. If what's typed is refused, Stet puts the reason after the label, inside
// the div.
pub view Field(label: Str, ...input) {<div><label>{label} <input .../></label></div>}

// A browser's own email field refuses an accent before the @, and respells one after it. So this is
// a text field, and the server says what's an address.
pub view EmailField(label: Str, ...input) {
  <Field
    label={label}
    name="email"
    inputmode="email"
    autocapitalize="none"
    autocorrect="off"
    spellcheck="false"
    required
    ...
  />
}
