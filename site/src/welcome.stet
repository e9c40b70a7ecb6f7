// What a visitor sees. Most have just followed a link in a mail, and have no account yet.
import icons { Icon }
import ./sign_in { SignInForm }

pub view Welcome() {
  <main class="welcome">
    <div class="stack">
      <Icon name={icons.folder_search} class="emblem"/>
      <h1>"Whose folder is this?"</h1>
      <p class="lead">
        "The supercomputing help desk is looking for the owners of old project folders. If you've been asked about one, you can say keep it, say it can go, or name a colleague who would know."
      </p>
      <p class="muted">
        "New here? Create an account with the address that we wrote to, and your questions will be waiting. Silence never releases a folder."
      </p>
    </div>
    <SignInForm/>
  </main>
}
