// A command is greeted and then sends its request. Here the test plays the command, so that things
// can happen between the two.
import server/scenarios { move_clock, wait }
import ./board { Order }
import ./machine {
  daemon_is_running, install_state, on_machine, set_file_limit, shell_runs, socket_file, timer,
}
import ./store { Saved }

with scenarios

fn new_link() -> Link {
  :ok(connection) = Net.connect(net.socket_at(socket_file), 0) else panic("a daemon is running")
  Link { connection }
}

fn greeted_link() -> Link {
  var link = new_link()
  expect link.next() is some(:greeting(_, _))
  link
}

test "a timer whose time is up rings before an order can stop it" {
  on_machine(() => {
    _ = timer("at tea 09:05 --run bell")
    var link = greeted_link()
    wait(100ms)
    move_clock(10m)  // The daemon is asleep, and it's the order that wakes it.

    order: Order = each(:change("tea", :pause), :change("tea", :snooze(1h)), :cancel("tea"))
    answer = link.ask(:order(order))
    expect (answer is some(:refused(:has_ended))) == (order is :change(_, :pause))
    expect shell_runs().size == 1
  })
}

test "the daemon stays for a command that it has greeted, however slow that is" {
  on_machine(() => {
    _ = timer("list")
    var link = greeted_link()
    wait(20s)
    expect link.ask(:order(:start("run", :stopwatch, none))) is some(:done([_], _))
    expect timer("list").starts_with("run  running")
  })
}

test "a command that leaves without a request doesn't keep the daemon" {
  on_machine(() => {
    _ = timer("list")
    _ = greeted_link()
    wait(1.9s)
    expect daemon_is_running()
    wait(1.2s)
    expect not daemon_is_running()
  })
}

test "a request is carried out once, however its bytes arrive and whatever follows them" {
  on_machine(() => {
    _ = timer("start tea 1m")
    _ = timer("pause tea")
    var link = greeted_link()
    request = protocol.frame(bytes.encode(Request.order(:change("tea", :snooze(1m)))))
    for piece in (request + request).chunks(each(1, 5, request.size, request.size * 2)) {
      link.connection.add(piece)
      wait(1ms)
    }

    expect link.next() is some(:done(_, _)) and link.next() is none
    expect timer("list") == "tea  paused  2m left\n"
  })
}

test "however many callers connect, a third of the daemon's files stay free, and each gets a turn" {
  on_machine(() => {
    limit = each(12, 30, 64)
    set_file_limit(limit)
    _ = timer("stopwatch run")
    var links = List<Link>()
    for _ in 0..each(limit / 2 + 1, limit, limit + 9) { links.push(new_link()) }
    wait(1s)

    var greeted = List<Link>(), queued = List<Link>()
    for link in take links {
      var caller = link
      greeting = tasks.limit_waits(1ms, () => caller.next())
      if greeting is none { queued.push(caller) } else { greeted.push(caller) }
    }

    // There's room for more than just the waiters' half.
    expect greeted.size > limit / 2 and (limit - greeted.size) * 3 >= limit
    greeted.clear()
    for link in take queued {
      var caller = link
      expect tasks.limit_waits(100ms, () => caller.next()) is some(:greeting(_, _))
    }
  })
}

// An earlier build rang and cleared `egg`, and just after 2027-01-07T07:47:08Z ran `start t 10m`,
// `rename t pasta` and `wait pasta`. These are what its daemon saved, the ticket that it gave, and
// what the waiter sent to the next daemon.
const earlier_state: [u8] = embed "golden/renamed.state"
const earlier_ticket: [u8] = embed "golden/renamed.waiting"
const earlier_return: [u8] = embed "golden/renamed.keep-waiting"

test "timers, recent rings and tickets are written just as an earlier build wrote them" {
  saved = bytes.try_decode<Saved>(earlier_state) else panic("it's a state file")
  expect bytes.encode(saved) == earlier_state

  ticket = saved.board.ticket("pasta", false)
  expect bytes.encode(Message.waiting(ticket)) == earlier_ticket
  expect bytes.encode(Request.keep_waiting(ticket)) == earlier_return
}

test "an earlier build's waiter gets its renamed timer's ring, and not that of the old name" {
  on_machine(() => {
    install_state(earlier_state, now: "2027-01-07T07:51:08.5Z")
    _ = timer("start t 1m")
    var link = greeted_link()
    expect tasks.limit_waits(6m - 1s, () => link.ask_encoded(earlier_return)) is none
    expect tasks.limit_waits(1s, () => link.next()) is some(:rang(ring, _))
      and ring.timer.name == "pasta"
  })
}
