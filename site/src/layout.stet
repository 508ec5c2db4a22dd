// What the screens share.
import avatar { Avatar }
import icons { Icon }
import router
import widgets/dialog
import widgets/toasts
import widgets/tooltips
import ../../src/account
import ../../src/approvals
import ./sign_in { SignInAgain }

// Goes around every screen.
pub view Layout(children: view()) {
  <title>"Per Diem"</title>
  if Server.session_ended { <SignInAgain/> }

  // An invisible screen keeps its typing and its scroll position.
  <div class.signed-out={Server.session_ended}>
    children()
    <dialog.ConfirmDialog/>
    <toasts.ToastList/>
    <tooltips.Tooltips/>
  </div>

  // The last title wins, and the screen's may be private.
  if Server.session_ended { <title>"Sign in again"</title> }
}

// Goes around the screens that a visitor can reach.
pub view Lobby(children: view()) in Layout { <Branded>children()</Branded> }

pub view Branded(children: view()) {
  <main class="flow narrow lobby">
    <Brand/>
    children()
  </main>
}

// Goes around the screens that need an account.
pub view Shell(children: view()) in Layout {
  live name = await Server.account.my_name()
  live is_finance = await Server.account.is_finance()
  live waiting = await Server.approvals.waiting_count()

  task live { await Server.follow_changes() }

  <div class="shell side">
    <header>
      <Brand/>
      <Sections is_finance={@is_finance} waiting={@waiting}/>
      <div class="row account">
        <a href="/account"><Avatar name={@name}/><span>{@name}</span></a>
        <button
          class="ghost icon"
          aria-label="Sign out"
          data-tip="Sign out"
          on.click={Server.sign_out("/")}
        >
          <Icon name={icons.log_out}/>
        </button>
      </div>
    </header>
    <main class="flow">children()</main>
  </div>
}

view Sections(is_finance: Bool, waiting: Int?) {
  <nav>
    <a href="/" aria-current={current_if("reports")}><Icon name={icons.receipt_text}/>"Reports"</a>
    if waiting is some(count) {
      <a href="/approvals" aria-current={current_if("approvals")}>
        <Icon name={icons.stamp}/>"Approvals"
        if count > 0 { <span class="badge warning count">{count}</span> }
      </a>
    }
    <a href="/allowance" aria-current={current_if("allowance")}>
      <Icon name={icons.utensils}/>"Allowance"
    </a>
    if is_finance {
      <a href="/repayments" aria-current={current_if("repayments")}>
        <Icon name={icons.banknote}/>"Repay"
      </a>
      <a href="/chain" aria-current={current_if("chain")}><Icon name={icons.network}/>"Chain"</a>
      <a href="/people" aria-current={current_if("people")}><Icon name={icons.users}/>"People"</a>
    }
  </nav>
}

fn current_if(section: Str) -> Literal? {
  if (router.segments().first() else "reports") == section { "page" } else { none }
}

view Brand() {
  <a class="brand" href="/"><Icon name={icons.plane_takeoff}/>"Per Diem"</a>
}

// An input and its label. If what's typed is refused, Stet puts the reason after the label, inside
// the div.
pub view Field(label: Str, ...input) {<div><label>{label} <input .../></label></div>}

pub view MoneyField(label: Str, ...input) {
  <div>
    <label>
      {label}
      <span class="input">
        <span aria-hidden="true">"$"</span><input inputmode="decimal" autocomplete="off" .../>
      </span>
    </label>
  </div>
}
