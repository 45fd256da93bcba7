// The people in a scene. Each is a client who has signed in, at NAME@example.com.
//
// `Server.FILE.NAME(…)` makes the call that the page would. A client's `send` sends it and returns
// the result, or fails as it would on the page. `post_call` returns the whole reply.
import test_tabs { BrowserTab, open_blank_tab }
import server/scenarios {
  Checkpoint, Reply, TestClient, anonymous, as_user, becomes_true, checkpoint, last_as_reply,
}
import ./account
import ./people
import ./reset
import ./roles { Role }

// The settings in `play` add an admin, who is `signed_in("admin")`.
pub fn signed_in(name: Str) -> TestClient {
  signing_in = Server.account.sign_in("{name}@example.com", "a-password")
  as_user(name).with_login(anonymous().post_call(signing_in))
}

pub fn officer(name: Str = "olga") -> TestClient { invited(name, :officer).0 }

// Returns someone whom the admin has invited, and their account's id. `firm` is the name that's
// shown, if that isn't the one in their address.
pub fn invited(name: Str, role: Role = :builder, firm: Str? = none) -> (TestClient, Text) {
  (admin, since) = (signed_in("admin"), checkpoint())
  admin.send(Server.people.invite(firm else name, "{name}@example.com", role))
  anonymous().send(Server.reset.set_password(mailed_code(name, since), "a-password"))
  (signed_in(name), id_of(admin, name))
}

// Returns a firm that has joined by itself, and been approved.
pub fn joined(name: Str) -> TestClient {
  (firm, admin) = (newcomer(name), signed_in("admin"))
  admin.send(Server.people.approve(id_of(admin, name)))
  firm
}

// Returns a firm that has joined by itself, and that no officer has looked at. `firm` is the name
// that's shown, if that isn't the one in its address.
pub fn newcomer(name: Str, firm: Str? = none) -> TestClient {
  since = checkpoint()
  _ = post_join(name, none, firm: firm)
  as_user(name).with_login(post_join(name, mailed_code(name, since), firm: firm))
}

pub fn post_join(name: Str, code: Text?, firm: Str? = none) -> Reply {
  joining = Server.account.join(firm else name, "{name}@example.com", "a-password", code)
  anonymous().post_call(joining)
}

// Returns the code in the newest mail to them, which starts with that or with a link that ends in
// it.
pub fn mailed_code(name: Str, since: Checkpoint) -> Text {
  to_them: Text = "MAIL {name.lower_ascii()}@example.com"
  expect becomes_true(20s, () => not since.outgoing_calls(to_them).is_empty())
  line = copy last_as_reply(since.outgoing_calls(to_them)).body.lines()[0]
  Text(line.cut('#').1 else line)
}

pub fn id_of(staff: TestClient, name: Str) -> Text {
  everyone = staff.send(Server.people.list())
  copy (everyone.first_where(it => it.email == "{name}@example.com") else panic("not listed")).id
}

// Returns the addresses of the firms that are waiting.
pub fn waiting(staff: TestClient) -> List<Text> {
  staff.send(Server.people.list()).filter(it => it.is_waiting).map(it => it.email)
}

// ## Through the page

pub fn join_by_form(tab: BrowserTab, name: Str) {
  tab.click("Create an account")
  tab.type("Email", "{name}@example.com")
  tab.type("Your firm's name", name)
  tab.type("Password", "a-password")
  since = checkpoint()
  tab.click("Join")
  tab.type("Code", mailed_code(name, since))
  tab.click("Join")
}

pub fn sign_in_by_form(tab: BrowserTab, name: Str, password: Str) {
  tab.type("Email", "{name}@example.com")
  tab.type("Password", password)
  tab.click("Sign in")
}

// Signs in, in a browser of its own that has this language.
pub fn open_in(language: Str, name: Str, address: Str) -> BrowserTab {
  tab = open_blank_tab("{name}-{language}")
  tab.set_language(language)
  tab.visit(address)
  sign_in_by_form(tab, name, "a-password")
  tab
}
