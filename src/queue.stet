// Puts a shot's submissions in the order that they were started, which a lock alone doesn't. Each
// one takes three steps:
//
// 1. `join` gives it a place in the shot's queue, by when it started.
// 2. `Place.in_turn` lets it copy its scene once the earlier ones have ended. One of those may have
//    been slow to join, and then it gives way and copies again.
// 3. `Place.is_overtaken_by` catches one that was so slow to join that a later one has landed. That
//    one has left the queue, so the shot's record keeps when it started, in `Details.started`.
//
// A place is an empty file that's kept locked in the queue's folder, so one whose submission has
// been killed is told by its lock. Joining waits for nobody and syncs nothing, since those that
// were held up together would arrive in any order.
import io
import ./shot { Details }

// Submissions that start this close together are in the same instant, so either may be first.
const instant = 100ms

pub unique type Place {
  folder: Path,
  ticket: Ticket,
  lock: io.Lock,
  started: Moment,
  joined: Moment,  // by when the others could see it
} cleanup leave(folder, ticket)

data Ticket { micros: Int, tiebreak: Int }

Ticket is Ordered

fn Ticket.file(self, folder: Path) -> Path { "{folder}/{@micros}_{@tiebreak}" }

fn Ticket.parse(name: Str) -> Ticket? {
  (micros, tiebreak) = name.cut('_')
  Ticket { micros: try micros.to_int(), tiebreak: try tiebreak?.to_int() }
}

fn tickets_in(folder: Path) -> List<Ticket> {
  io.list_names(folder).filter_map(name => Ticket.parse(name))
}

pub fn join(folder: Path, started: Moment) -> Place {
  io.make_folders(folder, durable: false)

  // A ticket from the future was taken before the clock was set back, or by a clock that's ahead.
  micros = if tickets_in(folder).max() is some(last) and last.micros > Clock.now().micros() {
    last.micros + 1
  } else {
    started.micros()
  }

  loop {
    ticket = Ticket { micros, tiebreak: Random.below(1 << 53) }
    lock = io.lock(ticket.file(folder))

    // In the moment before it was locked, another may have removed it as a killed one's.
    if io.exists(ticket.file(folder)) {
      return Place { folder, ticket, lock, started, joined: Clock.now() }
    }
  }
}

fn leave(folder: Path, ticket: Ticket) {
  io.remove(ticket.file(folder), durable: false) catch _ {}  // The next in the queue tries again.
}

fn Place.ahead(self) -> List<Ticket> { tickets_in(@folder).filter(other => other < @ticket) }

pub fn Place.is_first(self) -> Bool { @ahead().is_empty() }

// Waits until those that are now ahead have ended, however they end.
fn Place.wait(self) {
  for other in @ahead() {
    file = io.open(other.file(@folder)) catch io.Error { reason: :missing, .. } { continue }
    file.lock(shared: true)
    io.remove(other.file(@folder), durable: false)
  }
}

// Calls `prepare` once those that are ahead have ended. If another has got ahead by the time that
// it returns, its result is dropped, and it's called again after that one.
pub fn Place.in_turn<T: Owned, E>(self, prepare: fn() -> T fails E) -> T {
  loop {
    @wait()
    prepared = prepare()
    if @is_first() { return prepared }
  }
}

// Whether the shot's latest version is from a submission that started after this one, but too soon
// to see it in the queue.
pub fn Place.is_overtaken_by(self, latest: Details) -> Bool {
  latest.started is some(moment) and @started + instant < moment <= @joined
}
