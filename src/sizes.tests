// Sizes as people type them, on the page or straight to the server.
import test_tabs { css, role }
import server/scenarios
import ./helpers/samples { dining_table, offer_w1 }
import ./helpers/users { joined, signed_in }
import ./logs
import ./main { play }
import ./tops

with scenarios, test_tabs

test "a width with a missed space is refused, and counts once it's written with the space" {
  play(() => {
    eli = joined("eli")
    _ = signed_in("admin").send(Server.tops.post(dining_table()))
    tab = eli.open_tab("/logs/{offer_w1(eli, [1, 2])}")
    tab.type(role(:field, "Width"), "71/2")
    tab.type("Price ($)", "60")
    tab.click("Offer plank")
    expect tab.texts(css(".prospects .badge")) == ["11” short of the width"]
    expect tab.has_text(css(".field-error"), "1 3/4, with a space before the fraction")

    tab.type(role(:field, "Width"), "7 1/2")
    tab.click("Offer plank")
    expect tab.texts(css(".prospects .badge")) == ["4” short of the width"]
  })
}

const refused: [Str] = ["11/2", "3/2", "11/4", "13/4", "13/8", "17/16"]

const taken: [(Str, Str)] = [
  ("4/4", "1"), ("5/4", "1 1/4"), ("7/4", "1 3/4"), ("10/4", "2 1/2"), ("12/4", "3"), ("16/4", "4"),
  ("13/16", "13/16"), ("1 1/2", "1 1/2"), ("1-1/2", "1 1/2"), ("1.5", "1 1/2"),
]

test "a top's or a plank's size that's sent straight to the server is saved as meant, or not at all" {
  play(() => {
    (buyer, eli) = (signed_in("admin"), joined("eli"))
    log_id = offer_w1(eli, [])
    sent = refused.map(it => ("96", it))
      + [("8' 61/2", "2"), ("8' 6 1/2", "2")]
      + taken.map(it => ("96", it.0))
    for at, (length, thickness) in sent {
      size: Text = "\{\"length\":\"{length}\",\"width\":\"13\",\"thickness\":\"{thickness}\"}"
      top: Text = "\{\"title\":\"Top\",\"wood\":\"walnut\",\"size\":{size}}"
      offered: Text = "\{\"number\":{at + 1},\"size\":{size},\"price\":100}"
      replies = [
        buyer.post("/_calls/tops/post", "\{\"top\":{top}}"),
        eli.post("/_calls/planks/offer", "\{\"log_id\":\"{log_id}\",\"plank\":{offered}}"),
      ]

      for reply in replies {
        expect if at <= refused.size {
          reply.status() == 400 and reply.contains("with a space before the fraction")
        } else {
          reply.status() == 200
        }
      }
    }

    saved = [Text("102 1/2” × 13” × 2”")] + taken.map(it => Text("96” × 13” × {it.1}”"))
    expect buyer.send(Server.tops.list()).map(it => it.top.size.label()) == saved
    expect eli.send(Server.logs.one(log_id)).on_offer.map(it => it.size.label()) == saved
  })
}

test "each size of a top is refused with a missed space, and the top stays as it was" {
  play(() => {
    buyer = signed_in("admin")
    tab = buyer.open_tab("/tops/{buyer.send(Server.tops.post(dining_table()))}")
    tab.click("Edit top")
    for (field, typed) in [
      ("Length", "8' 61/2"), ("Width", "71/2"), ("Thickness", "11/2"), ("Trim per edge", "11/8"),
    ] {
      tab.type(field, typed)
    }

    tab.click("Save")
    expect tab.count(css(".field-error"), showing: "with a space before the fraction") == 4
    expect buyer.send(Server.tops.list()).map(it => it.top) == [dining_table()]
  })
}
