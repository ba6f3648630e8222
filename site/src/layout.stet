// What the screens share.
import avatar { Avatar }
import drafts
import icons { Icon }
import router
import widgets/dialog
import widgets/toasts
import ../../src/account
import ../../src/follow_ups
import ./sign_in { SignInAgain }
import ./today

// Goes around every screen.
pub view Layout(children: view()) {
  <title>"Quote Book"</title>
  if Server.session_ended { <SignInAgain/> }

  // An invisible screen keeps its typing and its scroll position.
  <div class.signed-out={Server.session_ended}>
    children()
    <toasts.ToastList/>
  </div>

  // The last title wins, and the screen's may be private.
  if Server.session_ended { <title>"Sign in again"</title> }
}

// Goes around the screens that a visitor may see.
pub view Doorway(children: view()) in Layout { <Lobby>children()</Lobby> }

pub view Lobby(children: view()) {
  <main class="flow lobby">
    <hgroup>
      <p class="brand"><Icon name={icons.hard_hat}/>"Quote Book"</p>
      <p>"One job, five bidders, counted once."</p>
    </hgroup>
    children()
  </main>
}

// Goes around the screens that need an account.
pub view Shell(children: view()) in Layout {
  live name = await Server.account.my_name()
  live is_manager = await Server.account.is_manager()
  live calls_due = Server.follow_ups.count_due(today.date)

  task live { await Server.follow_changes() }

  <div class="shell side">
    <header class="dark">
      <a class="brand" href="/"><Icon name={icons.hard_hat}/>"Quote Book"</a>
      <nav>
        <NavLink href="/"><Icon name={icons.building_2}/>"Projects"</NavLink>
        <NavLink href="/follow-ups">
          <Icon name={icons.phone}/>"Follow-ups"
          if @calls_due is some(count) and count > 0 {
            <span class="badge end" title="Your calls that are due">"{count}"</span>
          }
        </NavLink>
        if @is_manager {
          <NavLink href="/forecast"><Icon name={icons.chart_bar}/>"Forecast"</NavLink>
          <NavLink href="/price-check"><Icon name={icons.scale}/>"Price check"</NavLink>
        }
        <NavLink href="/contractors"><Icon name={icons.contact}/>"Contractors"</NavLink>
        if @is_manager {
          <NavLink href="/people"><Icon name={icons.users}/>"People"</NavLink>
        }
      </nav>
      <div class="row account">
        <a href="/account" aria-label="Your account">
          <Avatar name={@name}/><span class="wide-only">{@name}</span>
        </a>
        <button
          class="ghost icon"
          aria-label="Sign out"
          title="Sign out"
          on.click={Server.sign_out("/")}
        >
          <Icon name={icons.log_out}/>
        </button>
      </div>
    </header>
    <main class="flow">
      children()
      <drafts.UnsavedDrafts/>
    </main>
  </div>
}

view NavLink(href: Href, children: view()) {
  live first = Text(router.segments().first() else "")

  // The list of projects is at the top, and each one is under /projects.
  live section: Text = if @first == "projects" { "/" } else { "/{@first}" }

  <a href={href} aria-current={if "{href}" == @section { "page" }}>
    children()
  </a>
}

// An input and its label. If what's typed is refused, Stet puts the reason after the label, inside
// the div.
pub view Field(label: Str, ...input) {<div><label>{label} <input .../></label></div>}

// A dialog with a heading, for a form. A stray click outside it doesn't throw the form away.
pub view FormDialog(title: Str, on.close, children: view()) {
  <dialog.AlertDialog class="form-dialog" aria-label={title} on.close={on.close()}>
    <h2>{title}</h2>
    children()
  </dialog.AlertDialog>
}

pub view FormButtons(submit: Str, is_disabled: Bool = false, on.cancel) {
  <footer>
    <button type="button" on.click={on.cancel()}>"Cancel"</button>
    <button class="primary" disabled={is_disabled}>{submit}</button>
  </footer>
}

// For a form that has a screen to itself. This throws its draft away, and goes back to the project.
pub view CancelButton(project_id: Str) {
  <button
    type="button"
    on.click={
      form.reset()
      router.push("/projects/{project_id}")
    }
  >
    "Cancel"
  </button>
}
