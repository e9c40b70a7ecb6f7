// What the screens share.
import avatar { Avatar }
import icons { Icon }
import router
import widgets/dialog
import widgets/toasts
import ../../src/account
import ./sign_in { SignInAgain }

// Goes around every screen.
pub view Layout(children: view()) {
  <title>"Whose Folder Is This"</title>
  if Server.session_ended { <SignInAgain/> }

  // An invisible screen keeps its typing and its scroll position.
  <div class.signed-out={Server.session_ended}>children()</div>
  <dialog.ConfirmDialog/>
  <toasts.ToastList/>

  // The last title wins, and the screen's may be private.
  if Server.session_ended { <title>"Sign in again"</title> }
}

// Goes around the screens that need no account.
pub view Plain(children: view()) in Layout { <main class="flow narrow">children()</main> }

// Goes around the screens that need an account.
pub view Shell(children: view()) in Layout {
  live name = await Server.account.my_name()
  live is_staff = await Server.account.is_staff()

  // Shows what other people have done meanwhile.
  task live { await Server.follow_changes() }

  <div class="shell" class.side={@is_staff}>
    <header>
      <a class="brand" href="/"><Icon name={icons.folder_search}/>"Whose Folder Is This"</a>
      if @is_staff { <StaffLinks/> }
      <div class="row account">
        <a href="/account" aria-label="Your account">
          <Avatar name={@name}/>
          <span class="wide-only">{@name}</span>
        </a>
        <button class="ghost small" on.click={Server.sign_out("/")}>"Sign out"</button>
      </div>
    </header>
    <main class="flow">children()</main>
  </div>
}

view StaffLinks() {
  <nav>
    <a href="/new-folder" aria-current={current_if("new-folder")}>
      <Icon name={icons.folder_plus}/>
      "List a folder"
    </a>
    <a href="/questions" aria-current={current_if("questions")}>
      <Icon name={icons.inbox}/>"Your questions"
    </a>
    <a href="/people" aria-current={current_if("people")}><Icon name={icons.users}/>"People"</a>
  </nav>
}

fn current_if(section: Str) -> Literal? {
  if router.segments().first() == section { "page" } else { none }
}

// An input and its label. If what's typed is refused, Stet puts the reason after the label, inside
// the div.
pub view Field(label: Str, ...input) {<div><label>{label} <input .../></label></div>}
