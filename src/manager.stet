// Handles one of the energy manager's connections.
import error
import net
import server/auth_throttle
import server/config
import server/listener
import server/rules
import server/saved_state
import server/slots
import server/store
import ./reports
import ./requests { Refusal, Request }
import ./site { Site }
import ./state { State, database }

const max_line_size = 1_024

pub const options: listener.Options = listener.Options {
  idle_timeout: 15m,
  request_read_timeout: 30s,
  shutdown_timeout: 4s,
}

pub fn handle_connection(edit connection: listener.Connection, site: Site, tokens: config.Tokens) {
  // Until a client has logged in, it can't read or void anything, and is sent only a refusal.
  claim before answer(_, _) { is_login returned true }
  claim before listener.Connection.send(_, bytes) {
    is_login returned true or bytes == "ERR login\n"
  }

  connection.mark_idle()
  if not is_login(connection.socket, connection.read_line(max_line_size), tokens) {
    return connection.send("ERR login\n")
  }

  connection.send("OK 0\n")
  loop {
    connection.mark_idle()  // A shutdown doesn't wait for a connection that is between requests.
    line = connection.read_line(max_line_size)
    rows = answer(site, requests.parse(site, line)) catch e {
      match e {
        // The client may be speaking another protocol, so its later lines mustn't run as commands.
        Refusal(:command) => return connection.send("ERR command\n")
        Refusal(reason) => connection.send("ERR {reason.name}\n")
        error.Error(failure) => {
          Log.line("can't answer a manager: {failure}")
          connection.send("ERR down\n")
        }
      }

      continue
    }

    connection.send("OK {rows.size}\n")
    for row in rows { connection.send("{row}\n") }
  }
}

// The protocol has no message for the end of a connection.
pub fn send_goodbye(_socket: net.Conn, _reason: listener.EndReason) {}

fn is_login(socket: net.Conn, line: [u8], tokens: config.Tokens) -> Bool {
  claim result == (auth_throttle.verify_token_text returned :valid(_))

  token = line.utf8()?.strip_prefix("LOGIN ") else return false
  auth_throttle.verify_token_text(socket, token, tokens) is :valid(_)
}

fn answer(site: Site, request: Request) -> List<Text> {
  // Only the reading that was named is voided, and that's on disk before it's confirmed.
  claim before State.void(_, voided_meter, voided_time) {
    request is :void(id, at) and site.meters.get(id)?.name == voided_meter and at == voided_time
  }

  claim if succeeds and request is :void(_, _) {
    State.void returned true and saved_state.Database.change returned _
  }

  match request {
    // Reports take turns, since one may hold hundreds of megabytes, and they'd share a core anyway.
    :query(query) => slots.run_when_free("report", () => 1, forever, () => {
      store.read_state(database.state(), state => reports.run(state, site, query))
    }) else fail error.new(503, code: "canceled")
    :void(meter, time) => {
      name = site.meters[meter].name
      is_void = database.change(rules.no_caller(), (state, _) => state.void(name, time))
      if not is_void { fail Refusal.missing }
      []
    }
  }
}
