// What the screens share.
import avatar { Avatar }
import icons { Icon }
import locale
import messages
import router
import widgets/dialog
import widgets/menus
import widgets/toasts
import ../../share/descriptions
import ../../src/account
import ../../src/questions
import ../../src/roles { Role }
import ./sign_in { SignInAgain }

table Say          | text: Literal? {
  app_name         | `How Many Piles`
  sign_in_again    | `Sign in again`
  piles            | `Piles`
  items            | `Items`
  to_ask           | `To ask`
  buyers           | `Buyers`
  stock            | `Stock`
  save             | `Save`
  cancel           | `Cancel`
  month            | `This month`
  account          | `Your account`
  people           | `People`
  role(role: Role) | `{role, select, sorter {Sorter} seller {Seller} other {Coordinator}}`
  sign_out         | `Sign out`
  copy_message     | `Copy a message`
  copied           | `Copied. Paste it into WhatsApp.`
  not_copied       | `The browser wouldn't copy it.`
  unreadable       | `A name needs at least one letter or digit.`
}

Say is translated

pub fn role_name(role: Role) -> Text { say(:role(role)) }

pub data Language { name: Text, address: Href }

// A browser's own language is used until someone follows a link to the other.
pub fn other_language() -> Language {
  code = router.fragment()  // An invitation's link has its code here.
  if locale.language() == "en" {
    Language { name: "Português", address: "?lang=pt-BR#{code}" }
  } else {
    Language { name: "English", address: "?lang=en#{code}" }
  }
}

// Goes around every screen, including the sign-in form.
pub view Layout(children: view()) {
  <title>{say(:app_name)}</title>
  if Server.session_ended { <SignInAgain/> }

  // An invisible screen keeps its typing and its scroll position.
  <div class.signed-out={Server.session_ended}>children()</div>
  <dialog.ConfirmDialog/>
  <toasts.ToastList/>

  // The last title wins, and the screen's may be private.
  if Server.session_ended { <title>{say(:sign_in_again)}</title> }
}

// Goes around the screens that need an account.
pub view Shell(children: view()) in Layout {
  live me = await Server.account.me()
  live to_ask = await Server.questions.item_count()

  // A guide that's left open on the floor shows each change as it's made.
  task live { await Server.follow_changes() }

  <div class="shell">
    <header>
      <a class="brand" href="/" aria-label={say(:app_name)}>
        <Icon name={icons.recycle}/><span class="roomy">{say(:app_name)}</span>
      </a>
      <nav>
        <NavLink section="" icon={icons.boxes} href="/">{say(:piles)}</NavLink>
        <NavLink section="items" icon={icons.milk} href="/items">{say(:items)}</NavLink>
        <NavLink section="ask" icon={icons.message_circle_question_mark} href="/ask">
          {say(:to_ask)}
          if @to_ask > 0 { <span class="tally">"{@to_ask}"</span> }
        </NavLink>
        <NavLink section="buyers" icon={icons.truck} href="/buyers">{say(:buyers)}</NavLink>
        <NavLink section="stock" icon={icons.warehouse} href="/stock">{say(:stock)}</NavLink>
        if @me.may.has(:choose_buyers) {
          <NavLink section="month" icon={icons.calendar_check} href="/month">{say(:month)}</NavLink>
        }
      </nav>
      <div class="row"><AccountMenu me={@me}/></div>
    </header>
    <main class="flow">children()</main>
  </div>
}

view NavLink(section: Str, icon: icons.Drawing, children: view(), ...a) {
  <a aria-current={if (router.segments().first() else "") == section { "page" }} ...>
    <Icon name={icon}/>
    children()
  </a>
}

view AccountMenu(me: account.Me) {
  <menus.Menu class="ghost" aria-label={me.name}>
    view label() {
      <Avatar name={me.name}/>
      <span class="wide-only roomy member">{me.name}</span>
    }
    <menus.MenuLink href="/account">{say(:account)}</menus.MenuLink>
    if me.role is :coordinator {
      <menus.MenuLink href="/people">{say(:people)}</menus.MenuLink>
    }
    <menus.MenuLink href={other_language().address}>{other_language().name}</menus.MenuLink>
    <menus.MenuItem on.click={Server.sign_out("/")}>{say(:sign_out)}</menus.MenuItem>
  </menus.Menu>
}

// An input and its label. If what's typed is refused, Stet puts the reason after the label, inside
// the div.
pub view Field(label: Str, ...input) {<div><label>{label} <input .../></label></div>}

// If a form's whole draft is one name, the server's refusal is shown at its end. So its input gives
// this as its `form-problem`, which is shown at the field.
pub fn name_problem(typed: Str, saved: Str) -> Text? {
  if typed == saved or descriptions.is_readable(typed) { return none }
  say(:unreadable)
}

// The foot of a form.
pub view SaveOrCancel(on.cancel) {
  <footer>
    <button type="button" on.click={on.cancel()}>{say(:cancel)}</button>
    <button class="primary">{say(:save)}</button>
  </footer>
}

// Members and buyers are reached by chat, so a message is copied and not sent.
pub view CopyButton(text: Str) {
  <button
    on.click={
      if await Clipboard.write(text) {
        toasts.show(say(:copied), kind: :success)
      } else {
        toasts.show(say(:not_copied), kind: :error)
      }
    }
  >
    <Icon name={icons.copy_icon}/>
    {say(:copy_message)}
  </button>
}
