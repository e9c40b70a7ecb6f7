// What the screens share.
import avatar { Avatar }
import icons { Icon }
import router
import widgets/dialog
import widgets/toasts
import ../../src/account
import ../../src/folders
import ./sign_in { SignInAgain }

// Goes around every screen.
pub view Layout(children: view()) {
  <title>"Whose Folder Is This"</title>
  if Server.session_ended { <SignInAgain/> }

  // An invisible screen keeps its typing and its scroll position.
  <div class.signed-out={Server.session_ended}>children()</div>
  <dialog.ConfirmDialog/>
  <toasts.ToastList/>

  // The last title wins, and the screen's may be private.
  if Server.session_ended { <title>"Sign in again"</title> }
}

// Goes around the screens that need no account.
pub view Plain(children: view()) in Layout { <main class="flow narrow">children()</main> }

// Goes around the screens that need an account.
pub view Shell(children: view()) in Layout {
  live name = await Server.account.my_name()
  live is_staff = await Server.account.is_staff()
  live questions = await Server.folders.my_question_count()

  // Shows what other people have done meanwhile.
  task live { await Server.follow_changes() }

  <div class="shell" class.side={@is_staff}>
    <header>
      <a class="brand" href="/"><Icon name={icons.folder_search}/>"Whose Folder Is This"</a>
      <Links is_staff={@is_staff} questions={@questions}/>
      <div class="row account">
        <a href="/account" aria-label="Your account">
          <Avatar name={@name}/>
          <span class="wide-only">{@name}</span>
        </a>
        <button class="ghost small" on.click={Server.sign_out("/")}>"Sign out"</button>
      </div>
    </header>
    <main class="flow">children()</main>
  </div>
}

view Links(is_staff: Bool, questions: Int) {
  <nav>
    if is_staff {
      <Link section="overview"><Icon name={icons.chart_pie}/>"Overview"</Link>
      <Link section="folders"><Icon name={icons.folders}/>"Folders"</Link>
      <Link section="waiting"><Icon name={icons.hourglass}/>"Waiting on"</Link>
    }
    <Link section="questions">
      <Icon name={icons.inbox}/>
      "Questions"
      if questions > 0 {
        <span class="badge status-badge is-waiting">"{questions}"</span>
      }
    </Link>
    <Link section="trails"><Icon name={icons.route}/>"Your trails"</Link>
    if is_staff {
      <Link section="people"><Icon name={icons.users}/>"People"</Link>
    }
  </nav>
}

view Link(section: Str, children: view()) {
  <a href="/{section}" aria-current={if router.segments().first() == section { "page" }}>
    children()
  </a>
}

// An input and its label. If what's typed is refused, Stet puts the reason after the label, inside
// the div.
pub view Field(label: Str, ...input) {<div><label>{label} <input .../></label></div>}
