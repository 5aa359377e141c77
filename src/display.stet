// Words timers for people.
import unicode
import zone { Zone }
import ./countdown { Countdown }
import ./dial { Now }
import ./plan { Plan, Position }
import ./timer { Ring, Timer }

// Shows timers as they are at one instant, in the reader's time zone.
pub data Display { now: Now, zone: Zone }

// A row for each timer, in order of name.
pub fn Display.table(self, timers: [Timer]) -> Text {
  rows = timers.sorted_by(timer => timer.name[..]).map(timer => @row(timer))
  unicode.format_table(rows, [])
}

pub fn Display.canceled(self, timer: Timer) -> Text {
  if timer.is_finished() { return "{timer.name} is forgotten\n" }
  "{timer.name} is canceled, with {@reading(timer)}\n"
}

pub fn Display.ring(self, ring: Ring) -> Text {
  var text = Text(ring.timer.name)
  if ring.timer.state is :countdown(countdown) {
    notes = step_notes(countdown.plan, ring.ending.position)
    if not notes.is_empty() { text.add(" ({notes.join(", ")})") }
  }

  "{text} ended at {@clock_time(ring.ending.at)}"
}

pub fn Display.missed(self, ring: Ring) -> Text {
  earlier = ring.ending.count - 1
  others = if earlier > 0 { ", as did {earlier.with_noun("step", "steps")} before it" } else { "" }
  "{@ring(ring)}, while the daemon was down{others}"
}

fn Display.row(self, timer: Timer) -> List<Text> {
  if timer.is_finished() and timer.last_ending is some(ending) {
    return [timer.name, "ended", "at {@clock_time(ending.at)}"]
  }

  var row: List<Text> = [
    timer.name,
    if timer.is_held() { "held" } else if timer.is_paused() { "paused" } else { "running" },
    @reading(timer),
  ]
  if timer.state is :countdown(countdown) {
    notes = @notes(countdown)
    if not notes.is_empty() { row.push(notes.join(", ")) }
  }

  row
}

// A countdown is rounded up, so that it only reads 0s when it has ended.
fn Display.reading(self, timer: Timer) -> Text {
  match timer.state {
    :countdown(countdown) => {
      left = countdown.coming().map(coming => countdown.plan.length_of(coming.step))
        else countdown.left(@now)
      "{length_text(left.round_up(1s))} left"
    }
    :stopwatch(dial) => "{length_text(dial.reading(@now))} elapsed"
  }
}

fn Display.notes(self, countdown: Countdown) -> List<Text> {
  var notes = step_notes(countdown.plan, countdown.coming() else countdown.position)
  if countdown.dial.clock is :wall { notes.push("appointment") }
  if countdown.is_running() {
    notes.push("ends at {@clock_time(@now.wall + countdown.left(@now))}")
  }

  notes
}

// Says which step of a chain this is. A plain countdown needs no notes.
fn step_notes(plan: Plan, position: Position) -> List<Text> {
  var notes = List<Text>()
  label = plan.label(position.step)
  if not label.is_empty() {
    notes.push(label)
  } else if plan.step_count() > 1 {
    notes.push("step {position.step + 1} of {plan.step_count()}")
  }

  match plan.rounds {
    :times(1) => {}
    :times(count) => notes.push("round {position.round + 1} of {count}")
    :endless => notes.push("round {position.round + 1}")
  }

  notes
}

// The date is left out if it's today's.
fn Display.clock_time(self, moment: Moment) -> Text {
  is_today = @zone.to_local(moment).date == @zone.to_local(@now.wall).date
  @zone.format(if is_today { "%T" } else { "%F %T" }, moment)
}

// Writes a length as the command line takes it, cut to a tenth of a second.
fn length_text(length: Duration) -> Text {
  var text = "", rest = length
  for (unit, letter) in [(24h, "d"), (1h, "h"), (1m, "m")] {
    if rest >= unit { text.add("{rest / unit}{letter}") }
    rest = rest % unit
  }

  tenths = rest / 100ms
  if tenths % 10 != 0 { return "{text}{tenths / 10}.{tenths % 10}s" }
  if tenths > 0 or text.is_empty() { "{text}{tenths / 10}s" } else { text }
}
