// Puts a shot's submissions in the order that they were started, which a lock alone doesn't.
//
// Each one keeps an empty file locked in the queue's folder, named for when it began. So one that
// has been killed is told by its lock. Joining waits for nobody and syncs nothing, since those that
// were held up together would arrive in any order.
import io

// Submissions that start this close together are in the same instant, so either may be first.
const instant = 100ms

pub unique type Place {
  folder: Path,
  ticket: Ticket,
  lock: io.Lock,
  started: Moment,
  joined: Moment,  // by when the others could see it
} cleanup leave(folder, ticket)

data Ticket { micros: Int, tiebreak: Int }

Ticket is Ordered

fn Ticket.file(self, folder: Path) -> Path { "{folder}/{@micros}_{@tiebreak}" }

fn Ticket.parse(name: Str) -> Ticket? {
  (micros, tiebreak) = name.cut('_')
  Ticket { micros: try micros.to_int(), tiebreak: try tiebreak?.to_int() }
}

fn tickets_in(folder: Path) -> List<Ticket> {
  io.list_names(folder).filter_map(name => Ticket.parse(name))
}

pub fn join(folder: Path, started: Moment) -> Place {
  io.make_folders(folder, durable: false)

  // A ticket from the future was taken before the clock was set back, or by a clock that's ahead.
  micros = if tickets_in(folder).max() is some(last) and last.micros > Clock.now().micros() {
    last.micros + 1
  } else {
    started.micros()
  }

  loop {
    ticket = Ticket { micros, tiebreak: Random.below(1 << 53) }
    lock = io.lock(ticket.file(folder))

    // In the moment before it was locked, another may have removed it as a killed one's.
    if io.exists(ticket.file(folder)) {
      return Place { folder, ticket, lock, started, joined: Clock.now() }
    }
  }
}

fn leave(folder: Path, ticket: Ticket) {
  io.remove(ticket.file(folder), durable: false) catch _ {}  // The next in the queue tries again.
}

fn Place.ahead(self) -> List<Ticket> { tickets_in(@folder).filter(other => other < @ticket) }

pub fn Place.is_first(self) -> Bool { @ahead().is_empty() }

// Waits until those that are now ahead have ended, however they end.
pub fn Place.wait(self) {
  for other in @ahead() {
    file = io.open(other.file(@folder)) catch io.Error { reason: :missing, .. } { continue }
    file.lock(shared: true)
    io.remove(other.file(@folder), durable: false)
  }
}

// Whether a submission that started then came after this one, but too soon to see it in the queue.
pub fn Place.was_missed_at(self, moment: Moment) -> Bool { @started + instant < moment <= @joined }
