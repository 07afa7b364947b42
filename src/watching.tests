// What a buyer is told when things change under a screen that they've left open.
import calls { Seen }
import test_tabs { BrowserTab, css }
import server/scenarios { wait }
import ./account { joined, signed_in }
import ./fixtures { dining_table, offer_w1, plank }
import ./main { play }
import ./planks
import ./tops

with scenarios, test_tabs

// Asks to accept, and then declines. Returns whether the question said that the set has changed.
pub fn is_told_of_change(tab: BrowserTab) -> Bool {
  tab.click(css("button", showing: "Accept for"))
  is_told = tab.has_text(css("dialog"), "This set has changed since you opened it.")
  tab.click("Cancel")
  is_told
}

type Replacement = thinner | dearer | amoss_log | same

test "the question says that the set has changed, though the page had no set in between" {
  play(() => {
    (buyer, eli, replacement) = (signed_in("admin"), joined("eli"), each(Replacement.all))
    (log_id, third) = (offer_w1(eli, [1, 2, 3]), plank(3, "96", "13", "2", 100))
    tab = buyer.open_tab("/tops/{buyer.send(Server.tops.post(dining_table()))}")
    eli.send(Server.planks.withdraw(log_id, Seen.of(third)))
    wait(15s)
    expect tab.has_text(css(".empty"), "No single log can make this top yet.")

    match replacement {
      :thinner => eli.send(Server.planks.offer(log_id, plank(3, "96", "13", "1 1/2", 100)))
      :dearer => eli.send(Server.planks.offer(log_id, plank(3, "96", "13", "2", 900)))
      :amoss_log => _ = offer_w1(joined("amos"), [1, 2, 3])
      :same => eli.send(Server.planks.offer(log_id, third))
    }

    wait(15s)
    expect is_told_of_change(tab) == (replacement != :same)
  })
}
