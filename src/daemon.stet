// The daemon's event loop, which owns the board and every connection.
import bytes
import clock
import conns
import exec
import file_details
import io
import net
import ./board { Board, Order }
import ./callers { CallerId, Callers }
import ./clocks { Boot, longest_sleep }
import ./dial { Now }
import ./home { Home }
import ./hook { Hooks }
import ./post { Post }
import ./protocol { Message, Request }
import ./saver { Saver }
import ./store { Saved }
import ./timer { Name, Ticket }

// If the daemon goes this long without looking at the time, it was stopped or the machine was
// asleep, and that counts as downtime.
const longest_gap = 5s

// How long the daemon stays with nothing to do, so that the command that started it can connect.
const linger = 2s

type Daemon {
  home: read Home,
  boot: Boot,
  board: Board,
  saver: Saver,
  // When it last looked at the steady clock.
  last_look: Moment? = none,
  callers: Callers,
  hooks: Hooks = Hooks.new(),
}

// Serves until nothing remains to be timed. Returns at once if another daemon is running.
pub fn run(home: Home) {
  claim before store.load(_) { Post.take_up returned some(_) }

  // It changes files only through a folder that it was given open, since the same path may by now
  // lead to another daemon's.
  claim never uses files except [
    files.read,
    io.Folder.lock,
    io.Folder.save,
    io.Folder.remove,
    exec.start_detached,
  ]

  // An order is carried out at the very instant that the timers have been brought up to.
  claim before Board.apply(_, _, now) { last Daemon.catch_up returned now }

  var post = Post.take_up(home) else return
  var daemon = Daemon.load(home)
  daemon.serve(edit post)
  post.leave()
}

fn Daemon.load(home: Home) -> Daemon {
  callers = Callers.new()
  (saver, board, boot) = Saver.load(home, clocks.sample())
  var daemon = Daemon { home, boot, board, saver, callers }
  daemon.board.number_timers_from(timer.first_serial())
  daemon
}

fn Daemon.serve(edit self, edit post: Post) {
  // It doesn't leave a timer, a command that it has greeted, a hook or a save unfinished.
  claim if succeeds {
    not @board.has_anything_to_time()
      and @callers.is_empty()
      and @board.owed.is_empty()
      and @saver.is_up_to_date()
  }

  // The only trouble that makes it give up is seeing that its folder has gone or been replaced.
  claim if fails {
    last file_details.metadata_of(_) returned own
      and last file_details.metadata(_, _) returned found
      and not (found is some(folder) and folder.is_same_file(own))
  }

  var last_needed = Clock.monotonic()
  loop {
    @hooks.reap()
    _ = @catch_up()
    if @is_needed() {
      last_needed = Clock.monotonic()
    } else if clock.since(last_needed) >= linger {
      return
    }

    // The clock is read again, since a save may have taken a while.
    sleep = min(@board.next_due_in(@boot.now()) else longest_sleep, longest_sleep)
    @callers.wait_for_events(post.listener_id(), at_most: sleep)
    post.maintain()
    while @callers.next_event() is some(event) { @handle(event) }
  }
}

fn Daemon.is_needed(self) -> Bool {
  @board.has_anything_to_time()
    or not @callers.is_empty()
    or not @saver.is_up_to_date()
    or not @board.owed.is_empty()
}

// Does all that has fallen due: it ends timers, wakes their waiters, starts their hooks and saves.
// Returns the time that it went by. Fails if the folder has been removed, since the timers are then
// forgotten, and the lock keeps no other daemon out.
fn Daemon.catch_up(edit self) -> Now {
  claim if succeeds {
    last Boot.now returned result and last Board.advance(_, result, _) returned _
  }

  // The first look follows downtime, and so does one that comes 5 seconds after the last.
  claim if succeeds { @last_look == result.steady }
  claim before Board.advance(_, now, is_after_downtime) {
    is_after_downtime == if old @last_look is some(last) { now.steady - last >= 5s }
  }

  // The file is only taken to be up to date if nothing has changed, or the board has been saved.
  claim if @saver.is_up_to_date() {
    ((old @saver).is_up_to_date() and identical(@board, old @board) and store.save never called)
      or (last store.save(_, saved) returned _ and identical(saved.board, @board))
  }

  claim after Board.advance(_, _, _) returned rings {
    Board.settle_owed called and (rings.is_empty() or Daemon.wake_waiters called)
  }

  // The clock is read first, so nothing rings that wasn't due before the folder went.
  now = @boot.now()
  @home.fail_if_lost()

  // Endings are announced before they're saved, so a crash in between repeats one, and loses none.
  if @ring_due_timers(now) { @wake_waiters(now) }
  @start_owed_hooks()
  @save_if_due(now)
  now
}

// Returns whether any rang.
fn Daemon.ring_due_timers(edit self, now: Now) -> Bool {
  was_down = not (@last_look is some(last) and now.steady - last < longest_gap)
  @last_look = now.steady
  if @board.advance(now, is_after_downtime: was_down).is_empty() { return false }

  @saver.mark_out_of_date()
  true
}

fn Daemon.start_owed_hooks(edit self) {
  if @board.settle_owed(owed => @hooks.start(owed.ring, owed.is_missed)) {
    @saver.mark_out_of_date()
  }
}

fn Daemon.wake_waiters(edit self, now: Now) {
  // Nobody is left waiting for a timer that has rung or been canceled.
  claim every _, ticket in @callers.waiters { @board.ring_for(ticket) returns none }

  waiters = copy @callers.waiters
  for caller, ticket in waiters {
    invariant every waiter, held in @callers.waiters {
      _rest.has(waiter) or @board.ring_for(held) returns none
    }

    @wake_or_hold(caller, ticket, now)
  }
}

fn Daemon.wake_or_hold(edit self, caller: CallerId, ticket: Ticket, now: Now) {
  claim if @board.ring_for(ticket) returns none {
    @callers.waiters.get(caller) == ticket and Callers.answer never called
  } else {
    not @callers.waiters.has(caller) and Callers.answer called
  }

  rang = @board.ring_for(ticket) catch refusal { return @callers.answer(caller, :refused(refusal)) }
  if rang is some(ring) {
    @callers.answer(caller, :rang(ring, now))
  } else {
    @callers.hold(caller, ticket)
  }
}

// Timers go on ending while the disk fails, and this tries again each time.
fn Daemon.save_if_due(edit self, now: Now) {
  if not @saver.is_save_due(@board, now) { return }
  @save(@board, now) catch e { @saver.log_failure(e) }
}

// Makes `board` the daemon's, once it's on the disk.
fn Daemon.save(edit self, take board: Board, now: Now) {
  claim if fails { not @saver.is_up_to_date() and identical(@board, old @board) }
  claim before store.save(_, saved) { saved.boot == old @boot and saved.at == now }

  saved = Saved { board, boot: @boot, at: now }
  @saver.save(saved)
  @board = saved.board
}

fn Daemon.handle(edit self, take event: conns.Event<CallerId>) {
  claim before Daemon.greet(_, _) { last protocol.is_same_user returned true }

  match take event {
    :accepted(connection, _) => if protocol.is_same_user(connection) { @greet(connection) }
    :data(caller, chunk) => if @callers.gather(caller, chunk) is some(request) {
      @serve_request(caller, request)
    }
    :read_closed(caller) => @callers.close(caller)
    :closed(caller, _) => @callers.forget(caller)
    :writable(_) => {}
  }
}

fn Daemon.greet(edit self, take connection: net.Conn) {
  caller = @callers.add(connection)
  now = @catch_up()
  @callers.send(caller, :greeting(@board.missed, now))
}

fn Daemon.serve_request(edit self, caller: CallerId, request: [u8]) {
  // An order is carried out as of an instant after it arrived, however long ago its caller was
  // greeted.
  claim before Board.apply(_, _, _) { Daemon.catch_up returned _ }

  // A timer whose time is up ends first, so that it can't be paused with less than nothing left.
  now = @catch_up()
  match bytes.try_decode<Request>(request) {
    some(:order(order)) => @serve_order(caller, order, now)
    some(:wait(_, _) | :keep_waiting(_)) if not @callers.has_room_for_waiter() =>
      @callers.answer(caller, :failed("too many commands are waiting, for the daemon's ulimit -n"))
    some(:wait(name, is_for_whole_chain)) => @begin_wait(caller, name, is_for_whole_chain, now)
    some(:keep_waiting(ticket)) => @wake_or_hold(caller, ticket, now)
    none => @callers.answer(caller, :failed(protocol.not_understood))
  }
}

fn Daemon.begin_wait(edit self, caller: CallerId, name: Name, is_for_whole_chain: Bool, now: Now) {
  ticket = @board.ticket(name, is_for_whole_chain) catch refusal {
    return @callers.answer(caller, :refused(refusal))
  }

  @callers.send(caller, :waiting(ticket))
  @wake_or_hold(caller, ticket, now)
}

fn Daemon.serve_order(edit self, caller: CallerId, order: Order, now: Now) {
  answer = @carry_out(order, now)
  @callers.answer(caller, answer)
  if order is :cancel(_) { @wake_waiters(now) }
}

fn Daemon.carry_out(edit self, order: Order, now: Now) -> Message {
  claim if result is :done(_, _) and order is not :list(_) {
    last store.save(_, saved) returned _ and identical(saved.board, @board)
  }

  claim if result is not :done(_, _) { identical(@board, old @board) }
  claim match result {
    :done(_, _) => Board.apply returned _
    :refused(_) => Board.apply failed _
    :failed(_) => store.save failed _ and not @saver.is_up_to_date()
    else => false
  }

  // The board that's kept, and the answer, are those that the order made.
  claim before Board.apply(board, applied, at) {
    identical(board, old @board) and applied == order and at == now
  }

  claim if result is :done(timers, _) and order is not :list(_) {
    any Board.apply(board, _, _) returned made { identical(board, @board) and made == timers }
  }

  var changed = copy @board
  timers = changed.apply(order, now) catch refusal { return :refused(refusal) }
  if order is not :list(_) {
    @save(changed, now) catch e {
      if store.may_have_saved(@home, now) {
        return :failed("it couldn't be saved and was undone, but a crash may bring it back: {e}")
      }

      return :failed("nothing was changed, since it couldn't be saved: {e}")
    }
  }

  :done(timers, now)
}
