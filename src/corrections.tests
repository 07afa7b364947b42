// A sawyer may correct a log's drying or note while its planks are on order.
import test_tabs { css }
import server/scenarios { wait }
import ../share/lumber { LogDetails }
import ./fixtures { open_yard, walnut }
import ./main { play }

with scenarios, test_tabs

fn infested() -> LogDetails {
  LogDetails { ..walnut("W20"), drying: :green, note: "Powderpost beetle" }
}

test "an awaited order and its printout say that its log is now green, and has beetles" {
  play(() => {
    yard = open_yard()
    yard.order([1, 4, 6])
    tabs = [yard.buyer, yard.eli].map(it => it.open_tab("/orders/{yard.top_id}"))
    yard.edit_log(infested())
    wait(15s)
    for tab in tabs {
      tab.set_printing(true)
      expect tab.texts(css(".log-change p")) == [
        "This log has changed since the order was accepted.",
        "It was accepted as kiln-dried, with no note.",
        "It's now green, with this note:",
        "Powderpost beetle",
      ]
      expect tab.is_visible("Powderpost beetle") and tab.is_visible("$350.00")
      expect tab.texts(css(".set-details .badge")) == ["Kiln-dried"]
    }
  })
}
