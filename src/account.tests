// Scenes get their users from `joined`, `signed_in` and `join_by_form`, and from people.tests.
import test_tabs { BrowserTab, open_tab }
import server/scenarios {
  Checkpoint, Reply, TestClient, anonymous, as_user, becomes_true, checkpoint, last_as_reply, wait,
}
import ./main { play }
import ./people { invited }
import ./reset
import ./scene { ask_with, queue_of, start_talk }

// `Server.FILE.NAME(…)` makes the call that the page would. A client's `send` sends it and returns
// the result, or fails as it would on the page. `post_call` returns the whole reply.
pub fn joined(name: Str) -> TestClient {
  if not anyone_may_join { return invited(name).0 }
  since = checkpoint()
  _ = post_join(name, none)
  as_user(name).with_login(post_join(name, mailed_code(name, since)))
}

fn post_join(name: Str, code: Text?) -> Reply {
  anonymous().post_call(Server.account.join(name, "{name}@example.com", "a-password", code))
}

// Returns the code in the newest mail to them, which starts with that or with a link that ends in
// it.
pub fn mailed_code(name: Str, since: Checkpoint) -> Text {
  to_them: Text = "MAIL {name.lower_ascii()}@example.com"
  expect becomes_true(20s, () => not since.outgoing_calls(to_them).is_empty())
  line = copy last_as_reply(since.outgoing_calls(to_them)).body.lines()[0]
  Text(line.cut('#').1 else line)
}

// The settings in `play` add an admin, who is `signed_in("admin")`.
pub fn signed_in(name: Str) -> TestClient {
  signing_in = Server.account.sign_in("{name}@example.com", "a-password")
  as_user(name).with_login(anonymous().post_call(signing_in))
}

pub fn join_by_form(tab: BrowserTab, name: Str) {
  if not anyone_may_join {
    _ = invited(name)
    return sign_in_by_form(tab, name, "a-password")
  }

  tab.click("Create an account")
  tab.type("Email", "{name}@example.com")
  tab.type("Name", name)
  tab.type("Password", "a-password")
  since = checkpoint()
  tab.click("Join")
  tab.type("Code", mailed_code(name, since))
  tab.click("Join")
}

pub fn sign_in_by_form(tab: BrowserTab, name: Str, password: Str) {
  tab.type("Email", "{name}@example.com")
  tab.type("Password", password)
  tab.click("Sign in")
}

test "signing in takes the right password, which its owner can change" with scenarios, test_tabs {
  play(() => {
    (_, tab) = (joined("ann"), open_tab("/"))
    sign_in_by_form(tab, "ann", "a-wrong-one")
    expect tab.is_visible("Those details don't match an account.")
    sign_in_by_form(tab, "ann", "a-password")
    tab.visit("/account")
    tab.type("Current password", "a-password")
    tab.type("New password", "another-password")
    tab.click("Change password")
    expect tab.is_visible("Your password has been changed.")
  })
}

test "nobody joins without the code that was mailed to their address" with scenarios {
  play(() => {
    since = checkpoint()
    _ = post_join("ann", none)
    code = if anyone_may_join { mailed_code("ann", since) } else { "" }
    refusal = if anyone_may_join { "That code is wrong" } else { "You need an invitation" }
    expect post_join("bo", code).contains(refusal)
    expect anonymous().send(Server.account.sign_in("bo@example.com", "a-password")) fails _
  })
}

// ## Addresses with a plus sign

const use_plain_address = "Use your plain address, with no plus sign before the @."

test "an address with a plus sign can't join, whether or not the plain one has" with scenarios {
  play(() => {
    _ = joined("ann")
    since = checkpoint()
    codes: List<Text?> = [none, "k7qm-2x9d-ht4b"]
    for email in ["ann+1@example.com", "zoe+1@example.com"] {
      for code in codes {
        expect anonymous().send(Server.account.join("Me", email, "a-password", code)) fails e
          and e.message == use_plain_address
          and e.field == "email"
      }
    }

    wait(1m)
    expect since.outgoing_calls("MAIL").is_empty()
    expect joined("zoe").send(Server.account.my_name()) == "zoe"
  })
}

test "someone who types a plus sign is told at that field, and can correct it"
    with scenarios, test_tabs {
  play(() => {
    tab = open_tab("/")
    tab.click("Create an account")
    tab.type("Email", "zoe+1@example.com")
    tab.type("Name", "Zoe")
    tab.type("Password", "a-password")
    tab.click("Join")
    expect tab.is_visible(use_plain_address) and tab.attribute("Email", "aria-invalid") == "true"
    expect not tab.is_visible("We've emailed you a code.")

    tab.type("Email", "zoe@example.com")
    tab.click("Join")
    expect tab.is_visible("We've emailed you a code.")
  })
}

type NamePart = letter | capital | digit | dash | plus

table spelled(part: NamePart) -> Str {
  :letter  => "a"
  :capital => "B"
  :digit   => "1"
  :dash    => "-"
  :plus    => "+"
}

test "just the addresses with no plus sign can join" (parts: [NamePart; 3]) with scenarios {
  play(() => {
    name = parts.map(spelled).join("")
    if name.has('+') {
      expect post_join(name, none).contains(use_plain_address)
    } else {
      expect joined(name).send(Server.account.my_name()) == name
    }
  })
}

test "staff can invite an address with a plus sign, and its account works like any other"
    with scenarios {
  play(() => {
    ((clerk, _), email, before_invitation) =
      (invited("clerk", :staff), "di+work@example.com", checkpoint())
    clerk.send(Server.people.invite("Di", email, :member))
    anonymous()
      .send(Server.reset.set_password(mailed_code("di+work", before_invitation), "a-lost-one"))
    anonymous().send(Server.account.sign_in(email, "a-lost-one"))

    before_reset = checkpoint()
    anonymous().send(Server.reset.send_link(email))
    anonymous().send(Server.reset.set_password(mailed_code("di+work", before_reset), "a-password"))
    (di, code) = (signed_in("di+work"), start_talk(clerk))
    _ = (ask_with([di], code, "Fares?"), ask_with([clerk, di], code, "Noise?"))
    expect queue_of(code) == ["Noise? 2.00", "Fares? 1.00"]
  })
}
