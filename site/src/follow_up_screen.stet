// Where a coordinator finds the requests that have stalled.
import ../../src/desk { Backlog }
import ./layout { Shell }
import ./skip_all_dialog { SkipAllDialog }
import ./tray { BacklogTray, Tray }

view FollowUpScreen() at "/follow-up" in Shell {
  live open = await Server.desk.to_follow_up()
  live backlogs = await Server.desk.backlogs()
  live stalled =
    @open.filter(it => it.stalled_since is not none).sorted_by(it => it.stalled_since else never)
  var chosen: Backlog? = none

  <title>"Follow up"</title>
  <hgroup>
    <h1>"Follow up"</h1><p>"What's waiting across the group, with the longest wait first."</p>
  </hgroup>
  <BacklogTray title="Offers piling up" backlogs={@backlogs} on.skip_all={@chosen = value}/>
  <Tray
    title="Unanswered for three days"
    names_both={true}
    requests={@open.filter(it => it.is_slow)}
    steps={[:skip]}
    empty="Every library is answering promptly."
  />
  <Tray
    title="Not received after 14 days"
    names_both={true}
    requests={@stalled.filter(it => it.stage is :accepted)}
    steps={[:skip]}
    empty="Nothing is late to arrive."
  />
  <Tray
    title="Overdue loans"
    names_both={true}
    requests={@open.filter(it => it.is_overdue)}
    empty="Nothing is overdue."
  />
  <Tray
    title="Not checked in after 14 days"
    names_both={true}
    requests={@stalled.filter(it => it.stage is :sent_back)}
    empty="Nothing is late coming back."
  />
  <Tray
    title="Waiting for a copy"
    names_both={true}
    requests={@open.filter(it => it.stage is :waiting)}
  />
  <Tray
    title="Recently offered"
    names_both={true}
    requests={@open.filter(it => it.stage is :offered and not it.is_slow)}
    steps={[:skip]}
  />
  if @chosen is some(backlog) {
    <SkipAllDialog key={backlog.library_id} backlog={backlog} on.close={@chosen = none}/>
  }
}
