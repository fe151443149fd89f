// The figures of every meter in every period of a window.
import ./balance { Balance }
import ./figures { Flow }
import ./site { MeterId, Site }
import ./state { State }
import ./track { Track }
import ./window { Window }

pub type Sheet { pub readonly window: Window, tracks: List<Track> }

pub fn Sheet.new(state: State, site: Site, window: Window) -> Sheet {
  tracks = site.meters.map(meter => {
    var track = Track(window)
    state.for_each_pair(meter.name, window, (first, second) => track.add(first, second))
    track
  })

  Sheet { window, tracks }
}

pub fn Sheet.flow(self, meter: MeterId, index: Size) -> Flow? { @tracks[meter].flow(index) }

// Works out one period. Balances aren't kept, since a report needs only one at a time.
pub fn Sheet.balance(self, site: Site, index: Size) -> Balance {
  Balance(site, @tracks.map(track => track.flow(index)?.net()))
}
