import server/scenarios
import ./helpers { Group }
import ./main { play }
import ./requests

with scenarios

test "at each stage of a loan, everyone is offered their own steps and refused the rest" {
  play(() => {
    group = Group()
    number = group.ask_for(5)
    expect steps_for_each(group, number) == ["cancel", "accept decline", "skip"]
    group.bo.send(group.step(number, :accept))
    expect steps_for_each(group, number) == ["receive", "renew withdraw", "write_off"]
    group.ann.send(group.step(number, :receive))
    expect steps_for_each(group, number) == ["send_back", "renew", "write_off"]
    group.ann.send(group.step(number, :send_back))
    expect steps_for_each(group, number) == ["", "check_in", "write_off"]
    group.bo.send(group.step(number, :check_in))
    expect steps_for_each(group, number) == ["", "", ""]
    expect group.summary(number).stage is :completed
  })
}

// Returns the steps that Ann, Bo and the coordinator are offered, and checks that the server
// refuses them every other. Cy's turn hasn't come, so he's refused them all.
fn steps_for_each(group: Group, number: Int) -> List<Text> {
  for step in Step.all {
    expect group.cy.send(group.step(number, step)) fails e and e.kind is :not_found
  }

  [copy group.ann, copy group.bo, copy group.coordinator].map(person => {
    offered = copy person.send(Server.requests.one(number)).summary.steps
    for step in Step.all.filter(it => not offered.has(it)) {
      expect person.send(group.step(number, step)) fails e and e.kind is :forbidden
    }

    offered.map(step => Text(step.name)).join(" ")
  })
}

test "a loan needs a due date that hasn't passed" {
  play(() => {
    group = Group()
    number = group.ask_for(5)
    for due in ["", "2027-02-28"] {
      expect group.bo.send(group.step(number, :accept, due: due)) fails e and e.field == "due"
    }

    group.bo.send(group.step(number, :accept, due: "2027-03-01"))
    group.ann.send(group.step(number, :receive, due: "2030-01-01"))
    expect group.summary(number).due == time.Date.of(2027, 3, 1)
  })
}
