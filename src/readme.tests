// Follows "Buying your first top" in README.md, step by step.
import test_tabs { css, open_tab, role }
import server/scenarios { checkpoint, last_as_reply, wait }
import ./helpers/screens { listed_numbers, plank_number_in, set_names }
import ./helpers/users { mailed_code, sign_in_by_form }
import ./main { play }

with scenarios, test_tabs

test "a newcomer gets from an empty server to an order for planks 1, 2 and 4, for $280" {
  play(() => {
    (tab, since) = (open_tab("/"), checkpoint())
    tab.click("Create an account")
    tab.type("Email", "eli@example.com")
    tab.type("Name", "Eli Yoder")
    tab.type("Password", "quarter-sawn-oak")
    tab.click("Join")
    tab.type("Code", mailed_code("eli", since))
    tab.click("Join")

    tab.click("My logs")
    tab.click("Add a log")
    tab.type("Mark", "W14")
    tab.type("Wood", "Walnut")
    tab.click("Next: its planks")
    for at, (width, price) in [("13", "100"), ("13", "100"), ("13", "100"), ("12", "80")] {
      tab.type("Plank no.", "{at + 1}")
      tab.type(role(:field, "Length"), "96")
      tab.type(role(:field, "Width"), width)
      tab.type(role(:field, "Thickness"), "2")
      tab.type("Price ($)", price)
      tab.click("Offer plank")
    }

    tab.click("Sign out")
    sign_in_by_form(tab, "admin", "a-password")
    tab.click("Post a top")
    tab.type("Name", "Dining")
    tab.type("Wood", "Walnut")
    tab.type("Length", "72")
    tab.type("Width", "36")
    tab.type("Thickness", "1 1/2")
    expect tab.value("Trim per edge") == "1/4"
    tab.click("Post")

    expect set_names(tab) == ["Log W14 · Cheapest", "Log W14 · Widest first"]
    expect tab.texts(css(".sets td:last-child strong")) == ["$280.00", "$300.00"]
    expect listed_numbers(tab) == [1, 2, 4] and tab.is_visible("36 1/2”")
    tab.click("Accept for $280.00")
    tab.click("Accept")
    expect tab.is_visible("Lumber for Dining") and listed_numbers(tab) == [1, 2, 4]

    wait(20s)
    letter = last_as_reply(since.outgoing_calls("MAIL eli@example.com"))
    expect letter.body.lines().filter_map(line => plank_number_in(line)) == [1, 2, 4]
    expect letter.contains("Total: $280.00")
  })
}
