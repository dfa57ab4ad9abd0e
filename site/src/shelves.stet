// Draws each library's volumes along a shelf, all to one scale, so that gaps and overlaps show.
import ../../share/volumes { Run }
import ../../src/holdings { Holder }

// The volumes at the two ends of a shelf.
data Scale { first: Int, last: Int }

// This is how far a current subscription is drawn past the last volume that anyone names.
const open_end_room = 3

fn scale_for(runs: [Run]) -> Scale {
  first = runs.map(run => Int(run.first)).min() else 1
  named = runs.map(run => Int(if run.is_open_ended() { run.first } else { run.last })).max() else 1
  Scale {
    first,
    last: named + if runs.any(run => run.is_open_ended()) { open_end_room } else { 0 },
  }
}

fn Scale.percent(self, volumes: Int) -> F64 { F64(volumes) * 100.0 / F64(@last - @first + 1) }

pub view Shelves(holders: [Holder]) {
  live scale = scale_for(holders.flat_map(holder => copy holder.volumes.runs))

  <ul class="shelves">
    for holder in holders {
      <li class.mine={holder.is_mine}>
        <div>
          <strong>{holder.library}</strong>
          <small class="muted">
            {holder.volumes.describe()}
            if not holder.is_lending { " · not lending" }
          </small>
        </div>
        <div class="shelf" aria-hidden="true">
          for run in holder.volumes.runs key run.first { <Books run={run} scale={@scale}/> }
        </div>
      </li>
    }
  </ul>
}

view Books(run: Run, scale: Scale) {
  live count = min(Int(run.last), scale.last) - run.first + 1

  <span
    class="books"
    class.open-ended={run.is_open_ended()}
    title={run.describe()}
    style.left="{scale.percent(run.first - scale.first)}%"
    style.width="{scale.percent(@count)}%"
    style.background-size="{100.0 / F64(@count)}% 100%"
  ></span>
}
