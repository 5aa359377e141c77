// The command line. Each command is one request to the daemon, which is this program too.
import cli
import error
import io
import system
import unix
import zone { Zone }
import ./arguments { TimeMistake }
import ./board { Order }
import ./client
import ./daemon
import ./dial { Now }
import ./display { Display }
import ./home { Home }
import ./hook
import ./plan { Length, Plan, RoundCount, Rounds }
import ./protocol { Message }
import ./timer { Kind, Name, Ring }

// Named timers that all your terminals share.
type Command is cli.Cli =
  // start a countdown (3m) or a chain (work=25m rest=5m)
  | start(name: NameBeforeSteps, steps: Steps, Start)
  | at(name: Name, time: Text, At)       // make an appointment, for 14:30 or "2030-06-04 14:30"
  | stopwatch(name: Name)                // start a stopwatch
  | pause(name: Name)                    // stop the time, and hold back the rest of a chain
  | resume(name: Name)                   // go on from where it was paused
  | snooze(name: Name, length: Length?)  // add time, or ring again if ended or held (default 5m)
  | next(name: Name)                     // begin a chain's next step, and drop any that's running
  | wait(name: Name, Wait)               // wait until a timer, or the current step of a chain, ends
  | list(name: Name?)                    // show every timer, or just one
  | rename(old: Name, new: Name)         // give a timer another name
  | cancel(name: Name)                   // stop a timer and forget it
  | clear                                // forget the timers that have ended
  | daemon                               // run the daemon, which the other commands do for you

// Otherwise a chain whose name was left out would lose its first step.
type NameBeforeSteps = Name
  where arguments.parse_step(it) is none, "that's a step, and the name comes first"

type Steps = List<Text> where it.size > 0

data Start {
  rounds: RoundCount?,  // go through the steps this many times
  endless: Bool,        // go through the steps until it's canceled
  hold: Bool,           // after each step, wait for `timer next`
  hold_after: Text?,    // wait only after the steps with this label
  run: Text?,           // a shell line to run when each step ends
}
  where rounds is none or not endless, "--rounds and --forever don't go together",
    hold_after is none or not hold, "--hold and --hold-after don't go together"

Start is cli.Cli {
  endless as "--forever", hold_after as "--hold-after LABEL", run as "--run LINE"
}

data At {
  run: Text?,  // a shell line to run at that time
}

At is cli.Cli { run as "--run LINE" }

data Wait {
  all: Bool,  // wait for the last step of the last round
}

const usual_snooze = 5m

const refused_code: u8 = 1
const trouble_code: u8 = 3

// Stopping a daemon is left to the user, so nothing here signals another process.
claim never uses ProcessControl.signal
claim never uses Exec.signal

fn main() -> u8 {
  run(cli.read<Command>("timer")) catch failure {
    match failure {
      cli.Error(mistake) => cli.report(mistake)
      else => io.report(trouble_code, "timer: {failure}")
    }
  }
}

fn run(command: Command) -> u8 {
  match command {
    :start(name, steps, options) => start(name, read_chain(steps, options), options.run)
    :at(name, time, options) => start(name, :appointment(read_moment(time)), options.run)
    :stopwatch(name) => start(name, :stopwatch, none)
    :pause(name) => send_order(:change(name, :pause))
    :resume(name) => send_order(:change(name, :resume))
    :snooze(name, length) => send_order(:change(name, :snooze(length else usual_snooze)))
    :next(name) => send_order(:change(name, :next))
    :wait(name, options) => wait_for(name, options.all)
    :list(name) => send_order(:list(name))
    :rename(from, to) => send_order(:rename(from, to))
    :cancel(name) => send_order(:cancel(name))
    :clear => send_order(:clear)
    :daemon => {
      daemon.run(Home.open())
      0
    }
  }
}

fn read_chain(words: [Text], options: Start) -> Kind {
  plan = read_plan(words, options)
  if options.hold { return :holding(plan, :every_step) }

  label = options.hold_after else return :countdown(plan)

  // Otherwise the last of several labels would be used, and the chain would run past the others.
  _ = cli.read<Command>("timer", reject_repeats: true)
  if label.is_empty() or plan.find(label) is none {
    fail cli.invalid("timer", "no step has the label {label}")
  }

  :holding(plan, :labeled(label))
}

fn read_plan(words: [Text], options: Start) -> Plan {
  steps = words.map(
    word => arguments.parse_step(word) else fail cli.invalid(
      "timer",
      "{word} isn't a step such as 3m or work=25m, of at most 1,000 years",
    )
  )
  rounds: Rounds = if options.endless { :endless } else { :times(options.rounds else 1) }
  Plan.of(steps, rounds) else fail cli.invalid("timer", "the steps add up to over 1,000 years")
}

fn read_moment(text: Str) -> Moment {
  arguments.parse_moment(text, () => find_local_zone(), Clock.now()) catch TimeMistake(mistake) {
    fail match mistake {
      :may_be_range =>
        cli.invalid("timer", "a range isn't taken. Write an offset as in 2030-06-04T14:30-05:00")
      :not_a_time => cli.invalid("timer", "{text} isn't a time such as 14:30 or 2030-06-04T14:30")
    }
  }
}

fn find_local_zone() -> Zone { zone.local(system.time_zone()) }

fn start(name: Name, kind: Kind, hook_line: Text?) -> u8 {
  send_order(:start(name, kind, hook_line.map(line => hook.from_here(line))))
}

fn send_order(order: Order) -> u8 {
  local_zone = find_local_zone()
  answer =
    client.send_order(Home.open(), order, (ring, now) => report_missed(ring, now, local_zone))
  print_answer(answer, local_zone, is_for_cancel: order is :cancel(_))
}

fn wait_for(name: Name, is_for_whole_chain: Bool) -> u8 {
  local_zone = find_local_zone()
  answer = client.wait_for(Home.open(), name, is_for_whole_chain, (ring, now) => {
    report_missed(ring, now, local_zone)
  })

  print_answer(answer, local_zone)
}

// Returns whether anyone has seen the report.
fn report_missed(ring: Ring, now: Now, local_zone: Zone) -> Bool {
  report = "timer: {Display { now, zone: local_zone }.missed(ring)}\n"
  Stderr.write(report) is :done and not hook.is_inside_one()
}

// Returns the command's exit code.
fn print_answer(answer: Message, local_zone: Zone, is_for_cancel: Bool = false) -> u8 {
  output = match answer {
    :done([canceled], now) if is_for_cancel => Display { now, zone: local_zone }.canceled(canceled)
    :done(timers, now) => Display { now, zone: local_zone }.table(timers)
    :rang(ring, now) => Display { now, zone: local_zone }.ring(ring) + "\n"
    :refused(refusal) =>
      return io.report(refused_code, "timer: {system.unquoted_line(refusal.reason)}")
    :failed(reason) => fail error.other(system.unquoted_line(reason))
    :greeting(_, _) | :waiting(_) => fail error.other("the daemon answered out of turn")
  }

  io.write_stdout(output)
  0
}
