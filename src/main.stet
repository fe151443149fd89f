// Collects readings from a campus's energy meters. README.md describes the protocol.
import cli
import net
import settings
import system
import tasks
import server/config
import server/listener
import server/saved_state
import server/saved_state_disk
import server/store
import ./collector
import ./decisions
import ./manager
import ./signature { SiteSecret }
import ./site { Site, SiteFile }
import ./state { State, database }

// Readings are added only by meters, and are voided or corrected only by the manager.
claim never uses State.record except [collector.reply_to]
claim never uses State.void except [manager.answer]
claim never uses State.add_entry except [decisions.correct]
claim never uses decisions.correct except [manager.answer]
claim never uses State.withdraw except [manager.answer]
claim never uses manager.answer except [manager.handle_connection]
claim never uses saved_state.Database.change except [collector.save, manager.answer]
claim never uses store.read_state except [manager.answer]

data Options is cli.Cli {
  site: cli.File,        // the JSON file that describes the tree of meters
  meters: net.Address,   // where meters send their readings, over UDP
  manager: net.Address,  // where the energy manager connects, over TCP
  data: cli.File,        // the folder that holds the readings and corrections
}

fn load_site() -> Site {
  file = settings.load(() => settings.read_json<SiteFile>(cli.given<Options>().site.path()))
  Site(file) catch e { fail config.exit_error(2, "the site file is wrong: {e}") }
}

fn load_secret() -> SiteSecret {
  given = settings.secret("METER_SECRET") else fail config.exit_error(2, "METER_SECRET isn't set")
  SiteSecret.from(given.expose())
    else fail config.exit_error(2, "METER_SECRET needs at least {signature.min_secret_size} bytes")
}

// A server that went on answering the manager while it heard no meters would look healthy.
fn collect(socket: net.Socket, campus: Site, secret: SiteSecret) {
  collector.serve(socket, campus, secret)
  if tasks.is_canceled() { return }
  Log.line("the meters' socket failed")
  tasks.quit(1)
}

// The exit code is 2 for a bad setting, 3 if the data is in use, 4 if it's damaged, and 1 for any
// other failure.
fn main() {
  system.private_file_modes()  // so that this machine's other users can't read what it saves
  options = cli.read<Options>("meter-balance")
  campus = load_site()
  secret = load_secret()
  tokens = config.tokens_from_env("MANAGER_TOKENS")
  with saved_state.Store = saved_state_disk.open_in(database, options.data.path()) {
    socket = net.listen_udp(options.meters.host, options.meters.port)
    has_listened = database.upkeep().run(
      () => listener.serve(
        options.manager.host,
        options.manager.port,
        manager.options,
        port => Console.line("listening on {options.manager.line_with_port(port)}"),
        connection => manager.handle_connection(edit connection, campus, tokens),
        manager.send_goodbye,
        background: () => collect(socket, campus, secret),
      )
    )
    if not has_listened { tasks.quit(1) }
  }
}
