// The steps of a chain and how often they repeat. A plain countdown is a chain of one step.
import bytes { Bytes }
import ./dial { max_length }

pub type Length = Duration where 0s < it <= max_length, "has to be above 0, and at most 1,000 years"
pub type RoundCount = Int where 1 <= it <= Size.largest(), "has to be from 1 to 2^56"
pub type Rounds = times(RoundCount) | endless

// The label may be empty.
pub data Step { label: Text, length: Length }

// A step, and the time from the start of a round to its end.
data Stage { label: Text, end: Length }

pub type Plan { stages: List<Stage>, pub readonly rounds: Rounds }
  where stages.size > 0, every i in 1..stages.size { stages[i - 1].end < stages[i].end }

pub Plan is Bytes

// A step in one of the rounds. Both count from 0.
pub data Position { round: Size = 0, step: Size = 0 }

pub fn Position.is_before(self, other: Position) -> Bool {
  @round < other.round or (@round == other.round and @step < other.step)
}

// The steps after which a chain waits for `next`.
pub type Hold = every_step | labeled(Text)

// Returns none if there are no steps, or if together they're too long.
pub fn Plan.of(steps: [Step], rounds: Rounds) -> Plan? {
  claim if result is some(plan) {
    plan.rounds == rounds and plan.step_count() == steps.size and every i in 0..steps.size {
      plan.end_of(Position { step: i }) - plan.start_of(Position { step: i }, 0) == steps[i].length
        and plan.length_of(i) == steps[i].length
        and plan.label(i) == steps[i].label
    }
  }

  if steps.is_empty() { return none }

  var stages = List<Stage>(), end = 0s
  for done, step in steps {
    invariant stages.size == done and end == if done == 0 { 0s } else { stages[done - 1].end }

    end += step.length
    stages.push(Stage { label: step.label, end: try Length.of(end) })
  }

  Plan { stages, rounds }
}

pub fn Plan.once(length: Length) -> Plan {
  Plan { stages: [Stage { label: "", end: length }], rounds: :times(1) }
}

pub fn Plan.step_count(self) -> Size { @stages.size }

pub fn Plan.label(self, step: Size) -> Str { @stages[step].label }

// The first step of a round that has this label, from `from` on.
pub fn Plan.find(self, label: Str, from: Size = 0) -> Size? {
  for step in from..@step_count() {
    if @label(step) == label { return step }
  }

  none
}

pub fn Plan.length_of(self, step: Size) -> Duration {
  @stages[step].end - if step == 0 { 0s } else { @stages[step - 1].end }
}

fn Plan.round_length(self) -> Length { @stages[@stages.size - 1].end }

// Times are all counted from the start of one round, so a step that's noticed late can't delay the
// ones after it.
pub fn Plan.end_of(self, position: Position, base_round: Size = 0) -> Duration {
  require position.step < @step_count()

  @round_length() * (position.round - base_round) + @stages[position.step].end
}

pub spec fn Plan.start_of(self, position: Position, base_round: Size) -> Duration {
  @round_length() * (position.round - base_round)
    + if position.step == 0 { 0s } else { @stages[position.step - 1].end }
}

pub spec fn Plan.has(self, position: Position) -> Bool {
  position.step < @step_count() and if @rounds is :times(count) { position.round < count }
}

// How many steps come before this one in the whole chain.
pub spec fn Plan.number_of(self, position: Position) -> Int {
  position.round * @step_count() + position.step
}

// The step that's in progress after this much time, if the rounds never ran out. It takes no longer
// to find after a year than after a second.
pub fn Plan.position_at(self, elapsed: Duration, base_round: Size = 0) -> Position {
  require 0s <= elapsed
  claim result.step < @step_count()
  claim if dial.is_in_range(elapsed) {
    @start_of(result, base_round) <= elapsed < @end_of(result, base_round)
  }

  into_round = elapsed % @round_length()
  step = @stages.find_where(stage => stage.end > into_round)
    else panic("the last step ends with the round")
  Position { round: base_round + elapsed / @round_length(), step }
}

// The position of the very last step, unless the chain never ends.
pub fn Plan.last(self) -> Position? {
  claim match @rounds {
    :times(count) =>
      result is some(last) and last.round + 1 == count and last.step + 1 == @step_count()
    :endless => result is none
  }

  :times(count) = @rounds else return none
  Position { round: count - 1, step: @step_count() - 1 }
}

// Returns none for the very last step.
pub fn Plan.following(self, position: Position) -> Position? {
  if @last() == position { return none }
  if position.step + 1 < @step_count() { return Position { ..position, step: position.step + 1 } }
  Position { round: position.round + 1 }
}

// After its very last step a chain has ended, and so isn't held.
pub spec fn Plan.holds_after(self, position: Position, hold: Hold?) -> Bool {
  @has(position) and @last() != position and match hold {
    none => false
    some(:every_step) => true
    some(:labeled(label)) => @label(position.step) == label
  }
}

// The first step that the chain holds after, from `from` on.
pub fn Plan.first_hold(self, from: Position, hold: Hold?) -> Position? {
  require from.step < @step_count()
  claim if result is some(first) { @holds_after(first, hold) and not first.is_before(from) }
  claim every later: Position {
    if @holds_after(later, hold) and not later.is_before(from) {
      result is some(first) and not later.is_before(first)
    }
  }

  first = match try hold {
    :every_step => from
    :labeled(label) => if @find(label, from.step) is some(step) {
      Position { ..from, step }
    } else {
      Position { round: from.round + 1, step: try @find(label) }
    }
  }

  if @last() is some(last) and not first.is_before(last) { none } else { first }
}

pub fn Plan.previous(self, position: Position) -> Position {
  require position.round > 0 or position.step > 0

  if position.step > 0 { return Position { ..position, step: position.step - 1 } }
  Position { round: position.round - 1, step: @step_count() - 1 }
}

pub fn Plan.steps_between(self, from: Position, to: Position) -> Int {
  (to.round - from.round) * @step_count() + to.step - from.step
}

// The claims about holds use `is_before`, as their code does, so this checks it another way.
pub proof fn follows_the_numbering(plan: Plan, first: Position, second: Position) {
  require plan.has(first), plan.has(second)

  claim first.is_before(second) == (plan.number_of(first) < plan.number_of(second))
}
