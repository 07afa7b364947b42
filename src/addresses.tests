// The shop goes by a sawyer's email address, so a stranger's mustn't read as theirs.
import test_tabs { css, open_tab }
import server/scenarios { TestClient, anonymous, as_user, checkpoint, wait }
import ./account
import ./helpers/samples { dining_table, offer_w1 }
import ./helpers/users { joined, link_works, send_invitation, signed_in }
import ./logs
import ./main { play, play_with_admin }
import ./people
import ./tops

with scenarios, test_tabs

test "a stranger who joins with a capital i isn't shown as eli" {
  play(() => {
    buyer = signed_in("admin")
    _ = offer_w1(joined("eIi"), [1, 2, 3])
    tab = buyer.open_tab("/tops/{buyer.send(Server.tops.post(dining_table()))}")
    expect tab.texts(css(".sawyer-email")) == ["eii@example.com"]
    for name in ["eii", "eIi"] { expect signed_in(name).send(Server.logs.list()).size == 1 }
  })
}

test "a stranger can't join with a Cyrillic letter in Eli's address" {
  play(() => {
    joining = `{"name":"Eli Yoder","email":"eli@ex\u0430mple.com","password":"a-password"}`
    expect anonymous().post("/_calls/account/join", joining).status() == 400
  })
}

fn signed_in_as(address: Str) -> TestClient {
  signing_in = Server.account.sign_in(address, "a-password")
  as_user("sawyer").with_login(anonymous().post_call(signing_in))
}

// Each address as it was saved, and as the shop has to see it. A small Kelvin sign is a plain k.
const spellings: [(Str, Str)] = [
  ("eli@example.com", "eli@example.com"),
  ("eIi@ExampIe.COM", "eii@exampie.com"),
  ("eli@ex\u{430}mple.com", "eli@ex\u{430}mple.com [has unusual letters]"),
  ("\u{415}LI@example.com", "\u{435}li@example.com [has unusual letters]"),
  ("\u{212a}ate@example.com", "kate@example.com [has unusual letters]"),
  ("eli@XN--exmple-4nf.com", "eli@xn--exmple-4nf.com [has unusual letters]"),
]

test "wherever the shop sees an address, it's in small letters, and marked if any is unusual" {
  set_time_limit(5m)
  (saved, shown) = each(spellings)

  // The first admin's address can be any that an earlier release took. They're then made a sawyer.
  play_with_admin(saved, () => {
    expect link_works(send_invitation(signed_in_as(saved), "ruth", :admin))
    ruth = signed_in("ruth")
    ruth.send(Server.people.set_role(ruth.send(Server.people.list())[0].id, :sawyer))
    log_id = offer_w1(signed_in_as(saved), [1, 2, 3])

    tab = ruth.open_tab("/people")
    expect tab.texts(css("tbody td:nth-child(2)")) == [shown, "ruth@example.com"]
    expect tab.is_visible("Disable {shown}")
    tab.visit("/logs/{log_id}")
    expect tab.texts(css(".sawyer-email")) == [shown]
    tab.visit("/tops/{ruth.send(Server.tops.post(dining_table()))}")
    expect tab.texts(css(".sawyer-email")) == [shown]
    tab.click("Choose planks")
    expect tab.texts(css(".sawyer-email")) == [shown]
    tab.click("Accept for $300.00")
    expect tab.has_text(css("dialog"), " from {shown} (Admin), ")
    tab.click("Accept")
    expect tab.texts(css(".sawyer-email")) == [shown, shown]
    tab.set_printing(true)
    expect tab.is_visible(css(".parties .sawyer-email", text: shown))
  })
}

const unusual: [Str] = [
  "eli@ex\u{430}mple.com",
  "\u{435}li@example.com",
  "\u{212a}ate@example.com",
  "eli@example.c\u{f6}m",
  "eli@xn--exmple-4nf.com",
  "eli@mail.XN--exmple-4nf.com",
]

const refusal = "Enter an address with no accents or unusual letters."

test "no direct call joins or invites with an unusual address, and no mail goes out" {
  play(() => {
    (admin, since) = (signed_in("admin"), checkpoint())
    for address in unusual {
      who: Text = "\"name\":\"Eli Yoder\",\"email\":\"{address}\""
      for reply in [
        anonymous().post("/_calls/account/join", "\{{who},\"password\":\"a-password\"}"),
        anonymous()
          .post("/_calls/account/join", "\{{who},\"password\":\"a-password\",\"code\":\"1\"}"),
        admin.post("/_calls/people/invite", "\{{who},\"role\":\"sawyer\"}"),
      ] {
        expect reply.status() == 400 and reply.contains(refusal)
      }
    }

    wait(1m)
    expect since.outgoing_calls("MAIL").is_empty() and admin.send(Server.people.list()).size == 1
  })
}

test "an address that only has digits, signs or an xn-- that isn't a code may join or be invited" {
  play(() => {
    _ = (joined("e1i.o'k+x_y"), send_invitation(signed_in("admin"), "a.xn--b", :sawyer))
    expect signed_in("admin").send(Server.people.list()).map(it => Text(it.email))
      == ["admin@example.com", "e1i.o'k+x_y@example.com", "a.xn--b@example.com"]
  })
}

// Measuring the page makes this run in Chromium, whose email field recodes the domain.
test "the forms to join and to invite refuse a Cyrillic letter in the domain" {
  set_time_limit(2m)
  play(() => {
    (office, door, since) = (signed_in("admin").open_tab("/people"), open_tab("/"), checkpoint())
    expect not door.overflows_horizontally(css("main"))
    office.type("Their name", "Eli Yoder")
    office.type("Their email", unusual[0])
    office.click("Invite")
    door.click("Create an account")
    door.type("Email", unusual[0])
    door.type("Name", "Eli Yoder")
    door.type("Password", "a-password")
    door.click("Join")
    expect office.is_visible(refusal) and door.is_visible(refusal)

    wait(1m)
    expect since.outgoing_calls("MAIL").is_empty()
  })
}
