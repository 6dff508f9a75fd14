// Follows "Try a night" in README.md. If a step here has to change, change it there too.
import test_tabs { BrowserTab, css, open_tab }
import server/scenarios { wait }
import ./account { join_by_form, sign_in_by_form }
import ./main { play }

with scenarios, test_tabs

fn join_and_book(name: Str) -> BrowserTab {
  tab = open_tab("/", browser: name)
  join_by_form(tab, name)
  tab.type("Departure date", "2027-03-04")
  tab.click("Start stargazing")
  expect tab.is_visible("Ask the guide to check you in when you reach the lodge.")
  tab
}

test "a night goes from an empty lodge to a confirmed lesson in the drawing, as the README says" {
  set_time_limit(120s)  // Picking from the list needs a real browser.
  play(() => {
    noor = open_tab("/", browser: "Noor")
    sign_in_by_form(noor, "admin", "a-password")
    for button in ["Your menu", "Your account"] { noor.click(button) }
    noor.type("Your name", "Noor")
    for button in ["Change name", "Sights", "Add a sight", "Add Polaris", "Close"] {
      noor.click(button)
    }

    (ann, ben) = (join_and_book("Ann"), join_and_book("Ben"))
    for button in ["Sights", "I'd like to learn Polaris", "Tonight"] { ben.click(button) }

    noor.click("Tonight")
    for name in ["Ann", "Ben"] { noor.click("Check in {name}, {name}@example.com") }
    expect noor.texts(css(".waiting strong")) == ["Ben: Polaris"]
    for button in ["Sights", "Polaris", "Guest", "Ann (until Thu, Mar 4)", "Mark as taught by me"] {
      noor.click(button)
    }

    noor.click("Tonight")
    wait(3s)
    expect noor.texts(css(".paired strong")) == ["Ann → Ben"]
    expect ann.is_visible("Show Ben") and ben.is_visible("Ask Ann")

    for button in ["Confirm lesson: Polaris", "Yes, I can find it", "Polaris"] { ben.click(button) }
    expect ben.texts(css(".star .label")) == ["Noor", "Ann", "Ben"]
    expect ben.count(css("line.lesson")) == 2 and ben.is_visible("Your line: Noor → Ann → Ben")
  })
}
