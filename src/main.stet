// Collects readings from a campus's energy meters. README.md describes the protocol.
import cli
import net
import serving
import settings
import system
import tasks
import server/config
import server/saved_state
import server/saved_state_disk
import ./collector
import ./signature { SiteSecret }
import ./site { Site, SiteFile }
import ./state { database }

data Options is cli.Cli {
  site: cli.File,       // the JSON file that describes the tree of meters
  meters: net.Address,  // where meters send their readings, over UDP
  data: cli.File,       // the folder that holds the readings
}

fn load_site() -> Site {
  file = settings.load(() => settings.read_json<SiteFile>(cli.given<Options>().site.path()))
  Site(file) catch e { fail config.exit_error(2, "the site file is wrong: {e}") }
}

fn load_secret() -> SiteSecret {
  given = settings.secret("METER_SECRET") else fail config.exit_error(2, "METER_SECRET isn't set")
  SiteSecret.from(given.expose())
    else fail config.exit_error(2, "METER_SECRET needs at least {signature.min_secret_size} bytes")
}

// The exit code is 2 for a bad setting, 3 if the data is in use, 4 if it's damaged, and 1 for any
// other failure.
fn main() {
  system.private_file_modes()  // so that this machine's other users can't read what it saves
  options = cli.read<Options>("meter-balance")
  campus = load_site()
  secret = load_secret()
  with saved_state.Store = saved_state_disk.open_in(database, options.data.path()) {
    _serving = serving.begin()
    socket = net.listen_udp(options.meters.host, options.meters.port)
    database.upkeep().run(() => {
      tasks.cancel_when(
        () => collector.serve(socket, campus, secret),
        () => { _ = Signal.wait_for_term() },
      )
    })
  }
}
