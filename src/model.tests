// Plays generated steps against the server, and against a plain model of one bug in four releases.
import server/scenarios
import ../share/work { Move, Stage }
import ./board
import ./main { play }
import ./team { Team }
import ./upgrades

type Place = Int where 0 <= it < 4
type Who = lead | ann | bo
type Step = make(Who, Move, Place) | fix(Who, Place) | allow(Place, Place) | withdraw(Place, Place)

const names: List<Text> = ["A", "B", "C", "D"]

type Model {
  stages: List<Stage> = [:open, :open, :open, :open],
  engineers: List<Who?> = [none, none, none, none],
  upgrades: List<(Int, Int)> = [(0, 1), (1, 2)],
}

// Returns whether the move is allowed.
fn Model.make(edit self, who: Who, move: Move, at: Place) -> Bool {
  (is_lead, is_own) = (who == :lead, @engineers[at] == who)
  @stages[at] = match (move, @stages[at]) {
    (:pick_up, :open) => :claimed
    (:mark_done, :claimed) if is_own => :fixed
    (:give_back, :claimed) | (:reopen, :fixed) if is_own or is_lead => :open
    (:declare_unaffected, :open | :claimed) if is_lead => :unaffected
    (:declare_affected, :unaffected) if is_lead => :open
    else => return false
  }

  @engineers[at] = if move is :pick_up | :mark_done { some(who) } else { none }
  true
}

fn Model.reaches(self, from: Int, to: Int, steps: Int) -> Bool {
  from == to or (steps > 0 and @upgrades.any(it => it.0 == from and @reaches(it.1, to, steps - 1)))
}

// The fixed releases whose phones would get the bug back at `to`.
fn Model.at_risk(self, to: Int) -> List<Text> {
  if @stages[to] is :fixed | :unaffected { return [] }
  [0, 1, 2, 3]
    .filter(from => @stages[from] is :fixed and @reaches(from, to, 3))
    .map(from => names[from])
}

fn make_in_both(team: Team, edit model: Model, who: Who, move: Move, at: Place) {
  person = match who {
    :lead => team.lead
    :ann => team.ann
    :bo => team.bo
  }

  is_allowed = model.make(who, move, at)
  expect is_allowed != (team.make(person, move, 1, names[at]) fails e and e.kind is :forbidden)
}

fn take_step(team: Team, edit model: Model, step: Step) {
  match step {
    :make(who, move, at) => make_in_both(team, edit model, who, move, at)
    :fix(who, at) => for move in [Move.pick_up, Move.mark_done] {
      make_in_both(team, edit model, who, move, at)
    }
    :allow(from, to) if from == to =>
      expect team.allow(names[from], names[to]) fails e and e.kind is :invalid
    :allow(from, to) => {
      team.allow(names[from], names[to])
      model.upgrades.push((from, to))
    }
    :withdraw(from, to) => {
      team.lead.send(
        Server.upgrades.withdraw(team.release(names[from]).id, team.release(names[to]).id)
      )
      model.upgrades.retain(it => it != (from, to))
    }
  }
}

test "jobs and warnings match a plain model after any steps" (steps: [Step; 16]) with scenarios {
  set_time_limit(2m)
  play(() => {
    team = Team()
    bug = team.file("Leak")
    var model = Model {}
    for step in steps {
      take_step(team, edit model, step)
      for job in team.bo.send(Server.board.bug(bug)).jobs {
        at = names.find(job.release) else panic("no such release")
        expect job.stage == model.stages[at]
        expect job.warnings.map(it => it.stops[0]).sorted() == model.at_risk(at)
      }
    }
  })
}
