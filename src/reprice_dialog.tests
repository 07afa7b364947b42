// Pricing a log by the board foot, on its screen.
import test_tabs { BrowserTab, css, role }
import server/scenarios { TestClient, anonymous, becomes_true, wait }
import ../share/lumber { Plank }
import ./helpers/requests { saved_prices }
import ./helpers/samples { extreme_planks, offer_log, plank, w20_as_offered, w20_at_7_25, walnut }
import ./helpers/users { joined }
import ./helpers/yard { open_yard }
import ./logs
import ./main { play }

with scenarios, test_tabs

const opener = "Price by the board foot"
const rate_field = "Rate ($ a board foot)"
const look_again = "This log's planks have changed, so nothing was saved. Look at the prices again."

fn enter_rate(tab: BrowserTab, rate: Str) {
  tab.type(rate_field, rate)
  tab.click("Show prices")
}

fn previewing(sawyer: TestClient, log_id: Text, rate: Str) -> BrowserTab {
  tab = sawyer.open_tab("/logs/{log_id}")
  tab.click(role(:button, opener))
  enter_rate(tab, rate)
  tab
}

fn rows(tab: BrowserTab) -> List<Text> { tab.texts(css("dialog tbody tr")) }

fn totals(tab: BrowserTab) -> List<Text> { tab.texts(css(".price-totals dd")) }

test "the sawyer sees each old and new price and both totals, and confirming saves those" {
  play(() => {
    yard = open_yard()
    tab = previewing(yard.eli, yard.log_id, "7.25")
    expect rows(tab) == [
      "No. 1 $180.00 $174.00",
      "No. 2 $160.00 $154.67",
      "No. 3 $140.00 $135.33",
      "No. 4 $110.00 $116.00",
      "No. 5 $85.00 $91.83",
      "No. 6 $60.00 $72.50",
      "No. 7 $50.00 $120.83",
    ]
    expect totals(tab) == ["$785.00", "$865.16"]

    tab.click("Save prices")
    expect tab.count(css("dialog")) == 0 and saved_prices(yard.eli, yard.log_id) == w20_at_7_25
    expect tab.texts(css(".prospects .badge")) == ["This log makes it, for $464.00 widest first"]

    // The rate isn't kept.
    tab.click("Edit plank 4")
    tab.type(css("dialog .fields > :nth-child(2) input"), "13")
    tab.click("Save")
    expect yard.eli.send(Server.logs.one(yard.log_id)).on_offer[3] == plank(4, "96", "13", "2", 116)
    tab.click(role(:button, opener))
    expect tab.value(rate_field) == ""
  })
}

test "backing out changes nothing" {
  play(() => {
    yard = open_yard()
    tab = previewing(yard.eli, yard.log_id, "7.25")
    match each(0..3) {
      0 => tab.click("Cancel")
      1 => tab.press("escape")
      else => tab.reload()
    }

    expect tab.count(css("dialog")) == 0 and saved_prices(yard.eli, yard.log_id) == w20_as_offered
    tab.click(role(:button, opener))
    expect tab.value(rate_field) == ""
  })
}

test "the sawyer can go back and try another rate, which is then the one that's saved" {
  play(() => {
    yard = open_yard()
    tab = previewing(yard.eli, yard.log_id, "6")
    expect tab.is_focused("Back")
    tab.click("Back")
    expect tab.value(rate_field) == "6.00" and tab.is_focused(rate_field)
    enter_rate(tab, "7.25")
    tab.click("Save prices")
    expect saved_prices(yard.eli, yard.log_id) == w20_at_7_25
  })
}

test "a double press that asks for the prices doesn't also save them" {
  play(() => {
    yard = open_yard()
    tab = yard.eli.open_tab("/logs/{yard.log_id}")
    tab.click(role(:button, opener))
    tab.type(rate_field, "7.25")
    tab.double_click("Show prices")
    expect tab.is_visible("Save prices") and saved_prices(yard.eli, yard.log_id) == w20_as_offered
  })
}

test "a rate is refused if it isn't whole cents in range, or prices a plank out of range" {
  play(() => {
    eli = joined("eli")
    id = offer_log(eli, walnut("W1"), extreme_planks())
    tab = eli.open_tab("/logs/{id}")
    tab.click(role(:button, opener))
    for (rate, reason) in [
      ("", "This is required."),
      ("0", "Enter a rate from $0.01 to $1,000."),
      ("-5", "Enter a rate from $0.01 to $1,000."),
      ("7.255", "at most 2 decimal places"),
      ("1000.01", "Enter a rate from $0.01 to $1,000."),
      ("0.15", "plank 2 would cost under $0.01"),
      ("32.56", "plank 3 would cost over $50,000"),
    ] {
      enter_rate(tab, rate)
      expect tab.has_text(css("dialog .field-error"), reason) and not tab.is_visible("Save prices")
    }

    expect saved_prices(eli, id) == [100, 5, 900]
    enter_rate(tab, "32.55")
    tab.click("Save prices")
    expect saved_prices(eli, id) == [520.80, 1.02, 49_996.80]
  })
}

test "if the planks change while the sawyer confirms, nothing is saved, and they look again" {
  play(() => {
    (yard, change) = (open_yard(), each(0..4))
    tab = previewing(yard.eli, yard.log_id, "7.25")
    match change {
      0 => yard.offer(plank(8, "96", "12", "2", 80))
      1 => yard.withdraw(5)
      2 => yard.change(plank(2, "96", "12", "2", 160))
      else => yard.change(plank(2, "96", "16", "2", 150))
    }

    before = saved_prices(yard.eli, yard.log_id)
    wait(each(0s, 15s))
    expect totals(tab) == ["$785.00", "$865.16"]
    tab.click("Save prices")
    expect tab.has_text(css("dialog"), look_again)
    expect saved_prices(yard.eli, yard.log_id) == before

    tab.click("Show prices")
    totals_now: List<List<Text>> = [
      ["$865.00", "$981.16"],
      ["$700.00", "$773.33"],
      ["$785.00", "$826.49"],
      ["$775.00", "$865.16"],
    ]
    expect totals(tab) == totals_now[change] and not tab.has_text(css("body"), look_again)
    tab.click("Save prices")
    expect saved_prices(yard.eli, yard.log_id)[0] == 174
  })
}

test "the sawyer is told to look again even if the last unsold plank has gone meanwhile" {
  play(() => {
    yard = open_yard()
    yard.withdraw(7)
    tab = previewing(yard.eli, yard.log_id, "7.25")
    yard.order([1, 2, 3, 4, 5, 6])
    wait(15s)
    tab.click("Save prices")
    expect tab.has_text(css("dialog"), look_again)
    tab.click("Show prices")
    expect tab.has_text(css("dialog"), "nothing to price")
    tab.click("Cancel")
    expect not tab.is_visible(opener)
  })
}

test "sold and gone planks are marked, and the sold ones keep their prices" {
  play(() => {
    yard = open_yard()
    yard.order([1, 4, 6])
    yard.cancel([6])
    yard.order([1, 2, 3])
    tab = previewing(yard.eli, yard.log_id, "7.25")
    expect rows(tab)[2..6] == [
      "No. 3 Sold $140.00 $140.00",
      "No. 4 $110.00 $116.00",
      "No. 5 $85.00 $91.83",
      "No. 6 Gone $60.00 $72.50",
    ]
    expect totals(tab) == ["$785.00", "$881.16"]
    expect tab.is_visible("Sold planks keep their prices, and count in both totals.")

    tab.click("Save prices")
    expect tab.texts(css("tbody tr:nth-child(6) td"))[..7]
      == ["No. 6", "Reported gone", "96”", "7 1/2”", "2”", "10.0", "$72.50"]
  })
}

test "the prices are saved, and no refusal is shown, whatever the network does" {
  play(() => {
    yard = open_yard()
    tab = previewing(yard.eli, yard.log_id, "7.25")
    tab.set_network(each(:lost_request(1), :lost_reply(1), :repeat(5s)))
    tab.click("Save prices")
    wait(45s)
    expect tab.count(css("dialog")) == 0 and saved_prices(yard.eli, yard.log_id) == w20_at_7_25
  })
}

test "it's only offered to a log's sawyer, and only if there's a plank to price" {
  play(() => {
    yard = open_yard()
    for other in [yard.buyer, yard.amos, anonymous()] {
      expect not other.open_tab("/logs/{yard.log_id}").is_visible(opener)
    }

    expect not yard.eli.open_tab("/logs/{offer_log(yard.eli, walnut("W1"), [])}").is_visible(opener)

    yard.withdraw(7)
    yard.order([1, 2, 3, 4, 5, 6])
    tab = yard.eli.open_tab("/logs/{yard.log_id}")
    expect not tab.is_visible(opener)
    yard.cancel([1, 2, 3, 4, 5, 6])
    expect becomes_true(15s, () => tab.is_visible(opener))
  })
}

test "on a phone, a log of 99 planks shows its prices whole, with the totals and Save in view" {
  play(() => {
    var sawn = List<Plank>()
    for n in 1..=99 {
      sawn.push(plank(n, "96", "{4 + n / 8} {n % 8}/8", "2", 50_000))
    }

    eli = joined("eli")
    id = offer_log(eli, walnut("W99"), sawn)
    tab = previewing(eli, id, "6")
    tab.resize(360, 640)
    shown = rows(tab)
    expect shown.size == 99 and totals(tab) == ["$4,950,000.00", "$8,118.00"]
    expect shown[0].ends_with(" $33.00") and shown[98].ends_with(" $131.00")

    frame = tab.bounding_boxes(css(".price-table"))[0]
    expect tab.bounding_boxes(css("dialog td"))
      .all(cell => cell.x >= frame.x and cell.x + cell.width <= frame.x + frame.width + 1)
    expect tab.bounding_boxes(css(".price-table, .price-totals, dialog footer button")).all(
      box => box.x >= 0 and box.x + box.width <= 360 and box.y >= 0 and box.y + box.height <= 640
    )

    tab.click("Save prices")
    expect saved_prices(eli, id).sum(price => price.units) == 8_118_00
  })
}
