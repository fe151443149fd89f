// Receives readings over UDP, and acknowledges each one once it's on disk.
import net
import tasks
import server/rules
import server/saved_state
import ./datagram { Datagram, Flaw }
import ./readings { is_in_future }
import ./signature { SiteSecret }
import ./site { Site }
import ./state { Admission, State, database }

data Arrival { sender: net.Peer, bytes: List<u8> }

type Outcome = saved | conflict | voided | unknown | future | down

// Gives each datagram a task of its own, so that many share one write to the disk. Returns when
// it's canceled, or the socket fails.
pub fn serve(socket: net.Socket, site: Site, secret: SiteSecret) {
  tasks.workers<Arrival>(
    limits: tasks.request_limits,
    () => next_arrival(socket),
    arrival => {
      reply = reply_to(site, secret, arrival.bytes) else return
      _ = Udp.reply(socket, arrival.sender, "{reply}\n")  // If it's lost, the meter sends again.
    },
  )
}

fn next_arrival(socket: net.Socket) -> tasks.Next<Arrival> {
  var bytes = List<u8>()
  match Udp.receive(socket, edit bytes, datagram.max_size) {
    :ok(_, sender) => :ok(Arrival { sender, bytes })
    :refused | :timed_out => :not_yet
    :closed | :canceled | :malformed => :done
  }
}

// Only a datagram that ends in a signature gets a reply. So a reply is smaller than its request,
// which makes a forged sender useless for a flood, and two servers can't answer each other forever.
fn reply_to(site: Site, secret: SiteSecret, bytes: [u8]) -> Text? {
  claim before save(_, saved) { datagram.verify(bytes, secret) returned saved }
  claim if datagram.verify(bytes, secret) fails flaw { result == refusal(flaw) }

  // A meter that's told OK stops sending, so it's told that just when its reading was saved.
  claim (result is some(reply) and reply.starts_with("OK")) == (save returned :saved)

  sent = datagram.verify(bytes, secret) catch flaw { return refusal(flaw) }
  outcome = save(site, sent)
  subject = "{sent.meter} {readings.format_time(sent.reading.time)}"
  if outcome is :saved { "OK {subject}" } else { "ERR {outcome.name} {subject}" }
}

fn refusal(flaw: Flaw) -> Text? {
  if flaw is :unsigned { none } else { "ERR {flaw.name}" }
}

fn save(site: Site, sent: Datagram) -> Outcome {
  claim before State.record(_, meter, reading) { meter == sent.meter and reading == sent.reading }

  // A change returns only when it's on disk.
  claim if result is :saved {
    State.record returned :saved and saved_state.Database.change returned _
  }

  if site.find(sent.meter) is none { return :unknown }
  if is_in_future(sent.reading.time, Clock.now()) { return :future }
  admission = database.change(
    rules.no_caller(),
    (state, _) => state.record(sent.meter, sent.reading),
  ) catch e {
    Log.line("can't save a reading: {e}")
    return :down
  }

  match admission {
    :saved => :saved
    :conflict => :conflict
    :voided => :voided
  }
}
