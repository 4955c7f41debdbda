// What the screens share.
import avatar { Avatar }
import icons { Icon }
import router
import widgets/dialog
import widgets/toasts
import ../../src/account
import ./sign_in { SignInAgain }
import ./unsent { sign_out }

view Layout(children: view()) {
  <title>"Answering in Consonants"</title>
  if Server.session_ended { <SignInAgain/> }

  // An invisible screen keeps its typing and its scroll position.
  <div class.signed-out={Server.session_ended}>children()</div>
  <dialog.ConfirmDialog/>
  <toasts.ToastList/>

  // The last title wins, and the screen's may be private.
  if Server.session_ended { <title>"Sign in again"</title> }
}

// Goes around every screen.
pub view Shell(children: view()) in Layout {
  live me = await Server.account.me()
  live section = router.segments().first() else ""

  // Shows what the rest of the class has done meanwhile.
  task live {
    run while @me is not none

    await Server.follow_changes()
  }

  <div class="shell">
    <header>
      <a class="brand" href="/">
        <span class="monogram" aria-hidden="true">"ll"</span>
        <span>"Answering in Consonants"</span>
      </a>
      <nav aria-label="Main">
        <NavLink href="/" is_current={@section is "" | "classes" | "rounds"}>
          <Icon name={icons.feather}/>
          if @me is none { "Play" } else { "Classes" }
        </NavLink>
        <NavLink href="/practice" is_current={@section == "practice"}>
          <Icon name={icons.pencil_line}/>
          "Practice"
        </NavLink>
        if @me?.is_staff == true {
          <NavLink href="/people" is_current={@section == "people"}>
            <Icon name={icons.users}/>
            "People"
          </NavLink>
        }
      </nav>
      if @me is some(me) {
        <div class="row">
          <a class="me" href="/account" aria-label="Your account">
            <Avatar name={me.name}/>
            <span class="wide-only">{me.name}</span>
          </a>
          <button class="ghost icon" aria-label="Sign out" title="Sign out" on.click={sign_out()}>
            <Icon name={icons.log_out}/>
          </button>
        </div>
      }
    </header>
    <main class="flow">children()</main>
  </div>
}

pub view NavLink(href: Href, is_current: Bool, children: view()) {
  <a href={href} aria-current={if is_current { "page" }}>
    children()
  </a>
}

// An input and its label. If what's typed is refused, Stet puts the reason after the label, inside
// the div.
pub view Field(label: Str, ...input) {<div><label>{label} <input .../></label></div>}

// A field for half a line. A spelling checker would only "correct" the Welsh.
pub view VerseField(label: Str, ...input) {
  <div>
    <label>
      {label}
      <input
        class="verse"
        maxlength="80"
        autocomplete="off"
        autocapitalize="off"
        spellcheck="false"
        ...
      />
    </label>
  </div>
}
