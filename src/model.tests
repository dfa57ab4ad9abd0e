// Compares the real server with a slow, plain model of copies and waiting, over long random runs.
// The model is written from the rules alone, and shares no code with routing.stet.
import random
import server/scenarios { TestClient }
import ../share/steps { Stage, Step }
import ./helpers { Group, more_borrowers, paste_holdings, set_holdings, set_lending }
import ./holdings
import ./main { play }

// A library is its position in this list.
const names: List<Text> = ["Ash", "Birch", "Cedar", "Elm", "Fir", "Gum"]

// `left` is the rest of its line, in order.
data Wish {
  borrower: Int,
  volume: Int,
  left: List<Int>,
  lender: Int? = none,
  stage: Stage = :waiting,
}

// Each pair is a library and a volume.
type Model {
  volumes: List<Int>,
  noted: List<(Int, Int)>,
  missing: List<(Int, Int)> = [],
  paused: List<Int> = [],
  wishes: List<Wish> = [],
}

// Birch and Cedar start with every volume that's asked for.
fn Model.new(volume_count: Size) -> Model {
  volumes = List.filled_by(volume_count, at => at + 1)
  Model { noted: volumes.map(it => (1, it)) + volumes.map(it => (2, it)), volumes }
}

fn Model.holds(self, library: Int, volume: Int) -> Bool {
  @noted.has((library, volume)) and not @missing.has((library, volume))
}

fn Model.is_busy(self, library: Int, volume: Int) -> Bool {
  @wishes.any(it => {
    it.lender == library
      and it.volume == volume
      and it.stage is :offered | :accepted | :received | :sent_back
  })
}

// Returns false if the request is refused.
fn Model.ask(edit self, borrower: Int, volume: Int) -> Bool {
  loans = @wishes.filter(it => it.stage is :accepted | :received | :sent_back | :completed | :lost)
  line = [0, 1, 2, 3, 4, 5]
    .filter(it => it != borrower and @holds(it, volume) and not @paused.has(it))
    .sorted_by(library => {
      lent = Int(loans.count(it => it.lender == library))
      (lent - loans.count(it => it.borrower == library), lent)
    })

  has_asked = @wishes.any(it => {
    it.borrower == borrower
      and it.volume == volume
      and it.stage is :waiting | :offered | :accepted | :received
  })

  if line.is_empty() or has_asked { return false }
  @wishes.push(Wish { borrower, volume, left: line })
  true
}

table steps_at(stage: Stage) -> List<Step> {
  :waiting   => [:cancel]
  :offered   => [:accept, :accept, :decline, :decline, :skip, :cancel]
  :accepted  => [:receive, :receive, :receive, :withdraw, :skip, :write_off]
  :received  => [:send_back, :send_back, :send_back, :write_off]
  :sent_back => [:check_in, :check_in, :check_in, :write_off]
  else       => []
}

table stage_after(step: Step) -> Stage {
  :accept    => :accepted
  :receive   => :received
  :send_back => :sent_back
  :check_in  => :completed
  :cancel    => :canceled
  :write_off => :lost
  else       => :waiting
}

fn Model.take_step(edit self, at: Int, step: Step) {
  if step is :write_off {
    @missing.push((@wishes[at].lender else never, @wishes[at].volume))
  }

  @wishes[at].stage = stage_after(step)
  if @wishes[at].stage is :waiting | :canceled { @wishes[at].lender = none }
}

// After anything at all, every request that needs a lender looks for one, oldest first.
fn Model.settle(edit self) {
  for at in 0..@wishes.size {
    var wish = copy @wishes[at]
    is_stranded = wish.stage is :offered and not @holds(wish.lender else never, wish.volume)
    if wish.stage is not :waiting and not is_stranded { continue }
    wish.lender = none
    for library in replace(edit wish.left, []) {
      if wish.lender is not none {
        wish.left.push(library)
      } else if not @holds(library, wish.volume) {
        continue
      } else if @is_busy(library, wish.volume) {
        wish.left.push(library)
      } else if not @paused.has(library) {
        wish.lender = library
      }
    }

    wish.stage = if wish.lender is not none {
      :offered
    } else if wish.left.is_empty() {
      :unfilled
    } else {
      :waiting
    }

    @wishes[at] = wish
  }
}

fn Model.standings(self) -> List<Text> {
  @wishes.map(it => if it.lender is some(at) {
    "{it.stage.name} {names[at]}"
  } else {
    "{it.stage.name}"
  })
}

// Each library that has two or more offers, with their positions. The names are already in order.
fn Model.backlogs(self) -> List<(Int, List<Int>)> {
  offers = List.filled_by(@wishes.size, at => at).filter(at => @wishes[at].stage is :offered)
  [0, 1, 2, 3, 4, 5]
    .map(library => (library, offers.filter(at => @wishes[at].lender == library)))
    .filter(it => it.1.size > 1)
    .sorted_by(it => -it.1.size)
}

fn Model.absent(self) -> List<(Text, Int, Bool, Bool)> {
  var found = List<(Text, Int, Bool, Bool)>()
  for library, name in names {
    for volume in @volumes {
      (is_busy, is_missing) = (@is_busy(library, volume), @missing.has((library, volume)))
      if is_busy or is_missing { found.push((name, volume, is_busy, is_missing)) }
    }
  }

  found
}

// Does one thing, in the model and on the server.
fn act(edit model: Model, group: Group, people: [TestClient], edit rng: random.Rng) {
  (library, volume) = (Int(rng.below(6)), 1 + rng.below(model.volumes.size))
  person = people[library]
  match rng.below(20) {
    0..=6 => {
      number = group.ask_as(person, volume) catch e {
        expect e.kind is :invalid
        0
      }

      expect (number > 0) == model.ask(library, volume)
    }
    7 | 8 => {
      volumes = model.volumes.filter(_ => rng.below(5) < 2)
      model.noted.retain(it => it.0 != library)
      model.noted += volumes.map(it => (library, it))
      note = volumes.map(it => "{it}").join(", ")
      if note.is_empty() or volume == 1 {
        set_holdings(person, group.moss, note)
      } else {
        paste_holdings(person, "Moss\t{note}")
      }
    }
    9 => {
      model.paused.retain(it => it != library)
      if rng.below(3) == 0 { model.paused.push(library) }
      set_lending(person, not model.paused.has(library))
    }
    10 => {
      (owner, found) = model.missing.min() else return
      model.missing.retain(it => it != (owner, found))
      people[owner].send(group.put_back(people[owner]))
    }
    else => {
      open = List
        .filled_by(model.wishes.size, at => at)
        .filter(at => not steps_at(model.wishes[at].stage).is_empty())
      if open.is_empty() { return }
      at = open[rng.below(open.size)]
      wish = copy model.wishes[at]
      step = steps_at(wish.stage)[rng.below(steps_at(wish.stage).size)]
      taker = match step.party {
        :borrower => people[wish.borrower]
        :lender => people[wish.lender else never]
        :coordinator => group.coordinator
      }

      taker.send(group.step(at + 1, step))
      model.take_step(at, step)
    }
  }

  model.settle()
}

test "the server routes requests just as the model does" with scenarios {
  set_time_limit(3m)
  (seed, uses_skip_all) = (each(0..8), each(false, true))
  play(() => {
    group = Group()
    (eve, fay, gus) = more_borrowers()
    people = [copy group.ann, copy group.bo, copy group.cy, eve, fay, gus]

    // With only two volumes, a library seldom has two offers.
    var model = Model(if uses_skip_all { 4 } else { 2 })
    var rng = random.new(u64(seed)), most_waiting = 0, has_skipped_all = false
    for _ in 0..250 {
      act(edit model, group, people, edit rng)
      expect group.backlogs() == model.backlogs().map(it => "{names[it.0]} {it.1.size}")
      if uses_skip_all
          and model.backlogs().last() is some((library, offers))
          and rng.below(2) == 0 {
        expect group.coordinator.send(group.skip_all(names[library])) == offers.size
        for at in offers {
          model.take_step(at, :skip)
          model.settle()
        }

        has_skipped_all = true
      }

      expect group.standings() == model.standings()
      absent = group.ann.send(Server.holdings.of_journal(group.moss)).absent
      expect absent.map(it => (copy it.library, it.volume, it.is_busy, it.loss is not none))
        == model.absent()
      most_waiting = max(most_waiting, model.wishes.count(it => it.stage is :waiting))
    }

    // Each run has to reach what it's for.
    expect if uses_skip_all { has_skipped_all and most_waiting >= 1 } else { most_waiting >= 2 }
  })
}
