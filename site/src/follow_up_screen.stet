// Where a coordinator finds the requests that have stalled. src/desk.stet says what each list
// holds, and in what order.
import ../../src/desk { Backlog }
import ./layout { Shell }
import ./skip_all_dialog { SkipAllDialog }
import ./tray { BacklogTray, Tray }

view FollowUpScreen() at "/follow-up" in Shell {
  live lists = await Server.desk.to_follow_up()
  live backlogs = await Server.desk.backlogs()
  var chosen: Backlog? = none

  <title>"Follow up"</title>
  <hgroup>
    <h1>"Follow up"</h1><p>"What's waiting across the group, with the longest wait first."</p>
  </hgroup>
  <BacklogTray title="Offers piling up" backlogs={@backlogs} on.skip_all={@chosen = value}/>
  <Tray
    title="Unanswered for three days"
    names_both={true}
    requests={@lists.unanswered}
    steps={[:skip]}
    empty="Every library is answering promptly."
  />
  <Tray
    title="Not received after 14 days"
    names_both={true}
    requests={@lists.not_received}
    steps={[:skip]}
    empty="Nothing is late to arrive."
  />
  <Tray
    title="Overdue loans"
    names_both={true}
    requests={@lists.overdue}
    empty="Nothing is overdue."
  />
  <Tray
    title="Not checked in after 14 days"
    names_both={true}
    requests={@lists.not_checked_in}
    empty="Nothing is late coming back."
  />
  <Tray title="Waiting for a copy" names_both={true} requests={@lists.waiting}/>
  <Tray
    title="Recently offered"
    names_both={true}
    requests={@lists.recently_offered}
    steps={[:skip]}
  />
  if @chosen is some(backlog) {
    <SkipAllDialog key={backlog.library_id} backlog={backlog} on.close={@chosen = none}/>
  }
}
