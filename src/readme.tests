// Follows the example in README.md, press by press. Change the two together.
import test_tabs { BrowserTab, css, open_tab }
import server/scenarios { becomes_true, checkpoint }
import ./account { mailed_code }
import ./main { play }

with scenarios
with test_tabs

test "the example in README.md runs as shown" {
  play(() => {
    ann = join("Ann")
    for button in ["New trial", "Try the cookie example", "Open the trial"] { ann.click(button) }

    bo = join("Bo")
    bo.click("Volunteer")
    bo.click("Chocolate chip cookies")
    bo.click("Rule out Brown the butter")
    bo.click("Rule out Add walnuts")
    bo.click("Deal my two recipes")
    rate_shown_batch(bo)
    bo.click("On to batch {bo.texts(css("[role=tab] .tape"))[1]}")
    rate_shown_batch(bo)

    expect becomes_true(5s, () => ann.is_visible("Both rated"))
    ann.click("Close the trial")
    ann.click("Close and show results")
    for tab in [ann, bo] {
      expect becomes_true(5s, () => tab.is_visible("What the cooks found"))
      expect tab.texts(css("td")) == [
        "Chill the dough", "", "+2.00", "1", "May have helped",
        "Brown the butter", "No cook completed a pair", "–", "0", "Untested",
        "Add walnuts", "No cook completed a pair", "–", "0", "Untested",
      ]
      expect tab.is_visible("The usual recipe, with what came out ahead: “Chill the dough”.")
    }
  })
}

fn join(name: Str) -> BrowserTab {
  (tab, since) = (open_tab("/", browser: name), checkpoint())
  tab.click("Create an account")
  tab.type("Email", "{name.lower_ascii()}@example.com")
  tab.type("Name", name)
  tab.type("Password", "cookies-and-milk")
  tab.click("Join")
  tab.type("Code", mailed_code(name, since))
  tab.click("Join")
  tab
}

fn rate_shown_batch(tab: BrowserTab) {
  is_chilled = tab.has_text(css(".steps"), "in the fridge")
  tab.click(if is_chilled { "8: Like very much" } else { "6: Like slightly" })
  tab.click("Save my rating")
}
