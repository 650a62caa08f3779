// The example in README.md, step by step.
import test_tabs { BrowserTab, css, open_tab }
import server/scenarios { Checkpoint, checkpoint }
import ./helpers { mailed_code }
import ./main { play }
import ./page_helpers { captions, choose, sign_in_by_form }

with scenarios

test "from a first start, one home books three days, and the next but one finds that week full"
    with test_tabs {
  play(() => {
    (tab, since) = (open_tab("/"), checkpoint())
    sign_in_by_form(tab, "admin", "a-password")
    tab.type("Floors", "3")
    tab.type("Homes on each floor", "3")
    for label in ["Lay out", "Add them", "People"] { tab.click(label) }
    for (name, home) in [("Ann", "2A"), ("Cy", "2C")] {
      tab.click("Invite someone")
      tab.type("Their name", name)
      tab.type("Their email", "{name.lower_ascii()}@example.com")
      tab.type("Their home", home)
      tab.click("Invite")
    }

    booked: List<Text> = ["Mon, Mar 8", "Tue, Mar 9", "Wed, Mar 10"]
    accept_invitation(tab, "ann", since)
    tab.click("Book days")
    choose(tab, [8, 9, 10])
    tab.click("Book 3 days")
    expect tab.texts(css("#own .date")) == booked

    accept_invitation(tab, "cy", since)
    tab.click("Book days")
    expect captions(tab, [11, 12, 13, 14]).all(caption => caption == "Full for 2B")
    expect tab.is_disabled("Thu, Mar 11") and tab.texts(css(".suggestions b")) == booked
  })
}

fn accept_invitation(tab: BrowserTab, name: Str, since: Checkpoint) {
  tab.visit("/reset#{mailed_code(name, since)}")
  tab.type("Password", "a-password")
  tab.click("Set password")
  tab.click("Sign in with it")
  sign_in_by_form(tab, name, "a-password")
}
