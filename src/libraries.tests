import test_tabs { css }
import server/scenarios
import ./account { signed_in }
import ./helpers { librarian_at }
import ./main { play }

test "a coordinator adds libraries, but not one name twice" with scenarios, test_tabs {
  play(() => {
    tab = signed_in("admin").open_tab("/libraries")
    for name in ["Birch", "Ash", " ash"] {
      tab.click("Add a library")
      tab.type("Name", name)
      tab.click("Add")
    }

    expect tab.is_visible("Ash is already in the group.")
    tab.click("Cancel")
    expect tab.texts(css("tbody strong")) == ["Birch", "Ash"]  // as they'd stand in a line
  })
}

test "a librarian edits their own library, and no other" with scenarios, test_tabs {
  play(() => {
    (ann, bo) = (librarian_at("Ash", "ann"), librarian_at("Birch", "bo"))
    tab = ann.open_tab("/libraries")
    expect not tab.is_visible("Edit Birch") and not tab.is_visible("Add a library")
    tab.click("Edit Ash")
    tab.click("Taking new requests")
    tab.click("Save")
    expect tab.has_text(css("tr", showing: "Ash"), "Not lending")
    tab.visit("/")
    expect tab.has_text(css(".alert"), "Your library isn't taking new requests.")

    ash = copy bo.send(Server.libraries.list())[0]
    elm = LibraryDetails { name: "Elm", address: "" }
    expect bo.send(Server.libraries.update(ash.id, Edit.of(ash.details, elm))) fails e
      and e.kind is :forbidden
    expect bo.send(Server.libraries.add(elm)) fails e and e.kind is :forbidden
  })
}

test "the last of 60 libraries is listed, and can pause its lending" with scenarios, test_tabs {
  play(() => {
    admin = signed_in("admin")
    names = List<Text>.filled_by(60, i => "Library {(i + 1).zero_pad(2)}")
    for name in names[..59] {
      _ = admin.send(Server.libraries.add(LibraryDetails { name, address: "" }))
    }

    tab = librarian_at("Library 60", "ann").open_tab("/libraries")
    expect tab.texts(css("tbody strong")) == names
    tab.click("Edit Library 60")
    tab.click("Taking new requests")
    tab.click("Save")
    expect tab.has_text(css("tr", showing: "Library 60"), "Not lending")
  })
}
