import test_tabs { BrowserTab, css }
import extra/data_table { Query }
import server/scenarios { TestClient, anonymous, checkpoint, wait }
import ./account { mailed_code, signed_in }
import ./helpers { Group, librarian_at, set_holdings }
import ./journals
import ./libraries
import ./main { play }
import ./people
import ./requests
import ./reset
import ./roles { Role }

// Returns someone whom the admin has invited, and their account's id.
pub fn invited(name: Str, role: Role = :librarian, library_id: Text? = none) -> (TestClient, Text) {
  (admin, since) = (signed_in("admin"), checkpoint())
  admin.send(Server.people.invite(name, "{name}@example.com", role, library_id))
  anonymous().send(Server.reset.set_password(mailed_code(name, since), "a-password"))
  (signed_in(name), id_of(admin, name))
}

pub fn id_of(staff: TestClient, name: Str) -> Text {
  everyone = staff.send(Server.people.list())
  copy (everyone.first_where(it => it.email == "{name}@example.com") else panic("not listed")).id
}

test "an admin invites someone as staff, demotes them, and disables them"
    with scenarios, test_tabs {
  play(() => {
    (office, since) = (signed_in("admin").open_tab("/account"), checkpoint())
    office.click("People")
    office.click("Invite someone")
    office.type("Their name", "ann")
    office.type("Their email", "ann@example.com")
    office.type("Their role", "coordinator")
    office.click("Invite")
    anonymous().send(Server.reset.set_password(mailed_code("ann", since), "a-password"))

    ann = signed_in("ann")
    expect ann.send(Server.people.list()).size == 2
    office.click("Manage ann")
    office.click("Make librarian")
    expect ann.send(Server.people.list()) fails e and e.kind is :forbidden
    office.click("Manage ann")
    office.click("Disable")
    expect ann.send(Server.people.list()) fails e and e.kind is :signed_out
  })
}

test "someone who is invited is marked so, until the invitation is withdrawn"
    with scenarios, test_tabs {
  play(() => {
    office = Group().coordinator.open_tab("/people")
    office.click("Invite someone")
    office.type("Their name", "Zoe")
    office.type("Their email", "zoe@example.com")
    office.type("Works at", "Ash")
    office.click("Invite")
    row = css("tr", showing: "zoe@example.com")
    expect office.has_text(row, "Ash") and office.has_text(row, "Invited")
    expect office.texts(css("tbody .badge")) == ["Invited"]

    office.click("Manage Zoe")
    office.click("Withdraw invitation")
    expect office.texts(css("tbody strong")) == ["Admin", "ann", "bo", "cy", "kim"]
  })
}

test "staff can't give a role, or change their equals or an admin" with scenarios {
  play(() => {
    ((ann, _), _) = (invited("ann", :coordinator), invited("bo", :coordinator))
    inviting = Server.people.invite("cy", "cy@example.com", :coordinator)
    expect ann.send(inviting) fails e and e.kind is :forbidden
    for person in ann.send(Server.people.list()) {
      expect ann.send(Server.people.set_disabled(person.id, true)) fails e and e.kind is :forbidden
    }
  })
}

test "an admin can disable another, even the first, but not themselves" with scenarios {
  play(() => {
    ((ann, ann_id), first) = (invited("ann", :admin), signed_in("admin"))
    ann.send(Server.people.set_disabled(id_of(ann, "admin"), true))
    expect first.send(Server.people.list()) fails e and e.kind is :signed_out
    expect ann.send(Server.people.set_disabled(ann_id, true)) fails e and e.kind is :forbidden
  })
}

test "a librarian sees nothing until a coordinator places them" with scenarios, test_tabs {
  play(() => {
    (ann, (bo, bo_id)) = (librarian_at("Ash", "ann"), invited("bo"))
    expect bo.open_tab("/").has_text(css("h1"), "You haven't been placed at a library yet.")

    to_ash = Edit<Text?>.of(none, ann.send(Server.libraries.list())[0].id)
    expect bo.send(Server.people.set_library(bo_id, to_ash)) fails e and e.kind is :forbidden

    office = signed_in("admin").open_tab("/people")
    for library in ["Ash", "No library"] {
      office.click("Manage bo")
      office.click("Change library")
      office.type("Works at", library)
      office.click("Save")
      expect office.has_text(css("tr", showing: "bo@example.com"), library)
      expect (bo.send(Server.libraries.list()) fails _) == (library != "Ash")
    }
  })
}

// Every form that acts for the user's own library.
type OwnForm = holdings | paste | request

// Returns the tab, and the label of the button that would send the form.
fn fill_in(group: Group, form: OwnForm) -> (BrowserTab, Text) {
  match form {
    :holdings => {
      tab = group.bo.open_tab("/journals/{group.moss}")
      tab.type("Volumes you hold", "1-40")
      (tab, "Save holdings")
    }
    :paste => {
      tab = group.bo.open_tab("/paste-holdings")
      tab.type("Titles and volumes", "Moss\t1-40")
      tab.click("Preview")
      (tab, "Save holdings")
    }
    :request => {
      tab = group.bo.open_tab("/borrow")
      tab.type("Journal", "Moss")
      tab.type("Volume", "30")
      (tab, "Send request")
    }
  }
}

test "a form that was filled in for one library does nothing in another's name"
    with scenarios, test_tabs {
  set_time_limit(3m)
  play(() => {
    group = Group()
    set_holdings(group.bo, group.moss, "1-20")  // With Cedar's note, the two screens are alike.
    (tab, button) = fill_in(group, OwnForm.all[each(0..OwnForm.all.size)])
    hears_of_the_move = each(true, false)
    if not hears_of_the_move { tab.set_network(:offline) }
    group.move_bo_to_cedar()
    wait(5s)
    if tab.is_visible(button) { tab.click(button) }
    tab.set_network(:ok)
    wait(20s)

    expect group.cy.send(Server.journals.list())[0].own_volumes == "1–20"
    expect group.coordinator.send(Server.requests.list(Query {})).total == 0
  })
}
