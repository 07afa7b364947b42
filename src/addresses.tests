// The shop goes by a sawyer's email address, so a stranger's mustn't read as theirs.
import test_tabs { css }
import server/scenarios { anonymous }
import ./account { joined, signed_in }
import ./fixtures { dining_table, offer_w1 }
import ./main { play }
import ./tops
import ./logs

with scenarios, test_tabs

test "a stranger who joins with a capital i isn't shown as eli" {
  play(() => {
    buyer = signed_in("admin")
    _ = offer_w1(joined("eIi"), [1, 2, 3])
    tab = buyer.open_tab("/tops/{buyer.send(Server.tops.post(dining_table()))}")
    expect tab.texts(css(".sawyer-email")) == ["eii@example.com"]
    for name in ["eii", "eIi"] { expect signed_in(name).send(Server.logs.list()).size == 1 }
  })
}

test "a stranger can't join with a Cyrillic letter in Eli's address" {
  play(() => {
    joining = `{"name":"Eli Yoder","email":"eli@ex\u0430mple.com","password":"a-password"}`
    expect anonymous().post("/_calls/account/join", joining).status() == 400
  })
}
