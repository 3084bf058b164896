import test_tabs { css }
import server/scenarios
import ./account { joined, signed_in }
import ./main { play }
import ./trial_page
import ./listings

with scenarios

test "a pasted recipe becomes a draft, which says what it still needs" with test_tabs {
  play(() => {
    tab = joined("ann").open_tab("/")
    tab.click("New trial")
    tab.type("Title", "Toast")
    tab.type("Ingredients", "- bread\n- butter")
    tab.type("Steps", "Stir.\n".repeat(41))
    tab.click("Start the draft")
    expect tab.is_visible("Keep the list to 40 lines.")

    tab.type("Steps", "1. Toast it.\n\n2. Butter it.")
    tab.click("Start the draft")
    tab.click("My kitchen")
    tab.click("Toast")
    expect tab.texts(css(".ingredients li")) == ["bread", "butter"]
    expect tab.texts(css(".steps li")) == ["Toast it.", "Butter it."]
    expect tab.texts(css(".alert")) == ["Add at least one change to try."]
  })
}

test "a writer previews the example with a change, and then deletes it" with test_tabs {
  play(() => {
    tab = joined("ann").open_tab("/new")
    tab.click("Try the cookie example")
    expect tab.count(css(".alert")) == 0 and not tab.is_visible("Fold in the walnuts.")
    tab.click("Add walnuts")
    expect tab.is_visible("60 g walnuts, chopped") and tab.is_visible("Fold in the walnuts.")

    tab.click("Delete")
    tab.click("Delete it")
    expect tab.address() == "/" and tab.count(css("#writing li")) == 0
  })
}

test "nobody else can see or delete a draft, not even an admin" {
  play(() => {
    id = joined("ann").send(Server.drafting.start_from_example())
    for other in [joined("bo"), signed_in("admin")] {
      expect other.send(Server.trial_page.get(id)) fails e and e.kind is :not_found
      expect other.send(Server.drafting.delete(id, Seen.of(cookies.example()))) fails e
        and e.kind is :not_found
      expect other.send(Server.listings.kitchen()).writing.is_empty()
    }
  })
}
