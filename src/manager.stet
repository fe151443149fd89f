// Handles one of the energy manager's connections.
import error
import net
import server/auth_throttle
import server/config
import server/listener
import server/rules
import server/saved_state
import server/slots
import server/store
import ./decisions
import ./readings { is_in_future }
import ./reports
import ./requests { Refusal, Request }
import ./site { Site }
import ./state { State, database }

const max_line_size = 1_024

pub const options: listener.Options = listener.Options {
  idle_timeout: 15m,
  request_read_timeout: 30s,
  shutdown_timeout: 4s,
}

pub fn handle_connection(edit connection: listener.Connection, site: Site, tokens: config.Tokens) {
  // Until a client has logged in, it can't read or change anything, and is sent only a refusal.
  claim before answer(_, name, _) { last log_in returned owner and owner == name }
  claim before listener.Connection.send(_, bytes) {
    log_in returned some(_) or bytes == "ERR login\n"
  }

  connection.mark_idle()
  manager = log_in(connection.socket, connection.read_line(max_line_size), tokens)
    else return connection.send("ERR login\n")

  connection.send("OK 0\n")
  loop {
    connection.mark_idle()  // A shutdown doesn't wait for a connection that is between requests.
    line = connection.read_line(max_line_size)
    rows = answer(site, manager, requests.parse(site, line)) catch e {
      match e {
        // The client may be speaking another protocol, so its later lines mustn't run as commands.
        Refusal(:command) => return connection.send("ERR command\n")
        Refusal(reason) => connection.send("ERR {reason.name}\n")
        error.Error(failure) => {
          Log.line("can't answer a manager: {failure}")
          connection.send("ERR down\n")
        }
      }

      continue
    }

    connection.send("OK {rows.size}\n")
    for row in rows { connection.send("{row}\n") }
  }
}

// The protocol has no message for the end of a connection.
pub fn send_goodbye(_socket: net.Conn, _reason: listener.EndReason) {}

// Returns the name of the token that the line gives, or none if it doesn't give a valid one.
fn log_in(socket: net.Conn, line: [u8], tokens: config.Tokens) -> Text? {
  claim (result is not none) == (auth_throttle.verify_token_text returned :valid(_))
  claim if result is some(name) {
    last auth_throttle.verify_token_text returned outcome
      and outcome is :valid(owner)
      and owner == name
  }

  token = try line.utf8()?.strip_prefix("LOGIN ")
  :valid(name) = auth_throttle.verify_token_text(socket, token, tokens) else return none
  name
}

fn answer(site: Site, manager: Str, request: Request) -> List<Text> {
  // Only the reading that was named is voided, and that's on disk before it's confirmed.
  claim before State.void(_, voided_meter, voided_time) {
    request is :void(id, at) and site.meters.get(id)?.name == voided_meter and at == voided_time
  }

  claim if succeeds and request is :void(_, _) {
    State.void returned true and saved_state.Database.change returned _
  }

  // The same goes for a correction and a withdrawal, which are saved under the manager's name.
  claim before decisions.correct(_, asked, name, forced) {
    request == :correct(asked, forced) and name == manager
  }

  claim before State.withdraw(_, asked, name) { request == :withdraw(asked) and name == manager }
  claim if succeeds and request is :correct(_, _) {
    decisions.correct returned :in_force(_, _) and saved_state.Database.change returned _
  }

  claim if succeeds and request is :withdraw(_) {
    State.withdraw returned true and saved_state.Database.change returned _
  }

  match request {
    // Reports take turns, since one may hold hundreds of megabytes, and they'd share a core anyway.
    :query(query) => slots.run_when_free("report", () => 1, forever, () => {
      store.read_state(database.state(), state => reports.run(state, site, query))
    }) else fail error.new(503, code: "canceled")
    :void(meter, time) => {
      name = site.meters[meter].name
      is_void = database.change(rules.no_caller(), (state, _) => state.void(name, time))
      if not is_void { fail Refusal.missing }
      []
    }
    :correct(correction, is_forced) => {
      if correction.fault is :replaced(replacement)
          and is_in_future(replacement.time, Clock.now()) {
        fail Refusal.future
      }

      decision = database.change(rules.no_caller(), (state, _) => {
        decisions.correct(edit state, correction, manager, is_forced)
      })

      match decision {
        :in_force(number, entry) => [reports.describe_entry(number, entry)]
        :conflict => fail Refusal.conflict
        :mismatch => fail Refusal.mismatch
      }
    }
    :withdraw(number) => {
      is_found = database.change(rules.no_caller(), (state, _) => state.withdraw(number, manager))
      if not is_found { fail Refusal.missing }
      []
    }
  }
}
