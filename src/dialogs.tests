// What the four dialogs that change a saved value have in common.
import test_tabs { BrowserTab, css }
import server/scenarios { TestClient, wait }
import ../share/sky { Details }
import ./helpers { Guest, Lodge, arrive, open_lodge }
import ./lodge
import ./main { play }
import ./sights

with scenarios, test_tabs

// `buttons` open the dialog. Its `field` first shows `saved`, and someone changes that to `typed`.
data Editor {
  client: TestClient,
  address: Text,
  buttons: List<Text>,
  field: Text,
  saved: Text,
  typed: Text,
}

fn editors(noor: TestClient, vega: Str, ann: Guest) -> List<Editor> {
  renaming = Editor {
    client: noor,
    address: "/guests",
    buttons: ["Change Ann's name"],
    field: "Name",
    saved: "Ann",
    typed: "Anna",
  }

  departure = Editor {
    ..renaming,
    buttons: ["Change Ann's departure"],
    field: "Departure date",
    saved: "2027-03-03",
    typed: "2027-03-09",
  }

  [
    renaming,
    departure,
    Editor { ..renaming, address: "/sights/{vega}", buttons: ["Change", "Edit"], saved: "Vega" },
    Editor { ..departure, client: ann.client, address: "/", buttons: ["Change my stay"] },
  ]
}

fn Editor.open(self, tab: BrowserTab) {
  for button in @buttons { tab.click(button) }
}

test "Cancel saves nothing, and the dialog then opens with the saved value" {
  play(() => {
    (Lodge { noor, vega, .. }, ann) = (open_lodge(), arrive("Ann", 3))
    _ = noor.send(Server.sights.add(Details { name: "Mars" }))
    before = (noor.send(Server.lodge.guests()), noor.send(Server.sights.list()))
    for editor in editors(noor, vega, ann) {
      tab = editor.client.open_tab(editor.address)
      editor.open(tab)
      tab.type(editor.field, editor.typed)
      tab.click("Cancel")
      wait(3s)
      expect tab.count(css("dialog")) == 0
      expect (noor.send(Server.lodge.guests()), noor.send(Server.sights.list())) == before
      editor.open(tab)
      expect tab.value(editor.field) == editor.saved
    }
  })
}
