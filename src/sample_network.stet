// A made-up network for a harbor town. Its main circuits run along the north side, through Mill
// Street and Harbor Bridge, and their backups along the south, through Rail Yard and Quarry Road.
// So work on both sides in one night is a conflict. The hospital's two paths also meet at Holm
// Gate, and the bank's in the exchange.
import ../share/strands { Strand }
import ./plant { Circuit, Closure, Company, Hop }

pub table Site | title: Str           | place: Str                             | trays: Int {
  exchange     | "Northgate Exchange" | "Cable vault B, 2 Northgate"           | 4
  mill         | "Mill Street"        | "Manhole 114, outside the post office" | 4
  bridge       | "Harbor Bridge"      | "Chamber at the east abutment"         | 3
  yard         | "Rail Yard"          | "Handhole 37, by the signal box"       | 3
  quarry       | "Quarry Road"        | "Pole 208, opposite the water tower"   | 2
  gate         | "Holm Gate"          | "Pedestal at the ambulance entrance"   | 2
}

pub table Owner | title: Str              | phone: Str {
  bank          | "Harbor Bank"           | "555-0141"
  hospital      | "St. Brigid's Hospital" | "555-0177"
  transit       | "City Transit"          | "555-0123"
  mobile        | "Kestrel Mobile"        | "555-0190"
  college       | "Alder College"         | "555-0166"
}

// Each circuit is a pair of fibers. A stop has the closure, the tray and the first of the two.
type Stop = (Site, Int, Int)

table Line       | title: Str         | owner: Owner | backs_up: Str? {
  trading        | "Trading floor A"  | :bank        | none
  trading_backup | "Trading floor B"  | :bank        | "trading"
  imaging        | "Imaging link A"   | :hospital    | none
  imaging_backup | "Imaging link B"   | :hospital    | "imaging"
  signals        | "Signaling north"  | :transit     | none
  signals_backup | "Signaling south"  | :transit     | "signals"
  cameras        | "Platform cameras" | :transit     | none
  hill_mast      | "Hill mast"        | :mobile      | none
  dock_mast      | "Dock mast"        | :mobile      | none
  campus         | "Campus uplink"    | :college     | none
}

table stops(line: Line) -> List<Stop> {
  :trading        => [(:exchange, 1, 1), (:mill, 1, 1), (:bridge, 1, 1)]
  :trading_backup => [(:exchange, 3, 1), (:yard, 1, 1), (:quarry, 1, 1)]
  :imaging        => [(:exchange, 1, 3), (:mill, 1, 3), (:bridge, 1, 3), (:gate, 1, 1)]
  :imaging_backup => [(:yard, 2, 1), (:quarry, 2, 1), (:gate, 2, 1)]
  :signals        => [(:exchange, 2, 1), (:mill, 2, 1), (:bridge, 2, 1)]
  :signals_backup => [(:yard, 1, 7), (:quarry, 1, 7)]
  :cameras        => [(:mill, 2, 9), (:yard, 3, 5)]
  :hill_mast      => [(:exchange, 4, 11), (:yard, 1, 11), (:quarry, 1, 11)]
  :dock_mast      => [(:exchange, 1, 7), (:mill, 1, 7), (:bridge, 1, 9)]
  :campus         => [(:exchange, 2, 11), (:mill, 2, 11), (:bridge, 3, 3), (:gate, 1, 9)]
}

pub fn closures() -> Map<Text, Closure> {
  Map.of(Site.all, site => {
    (Text(site.name), Closure { name: site.title, place: site.place, tray_count: site.trays })
  })
}

pub fn companies() -> Map<Text, Company> {
  Map.of(Owner.all, owner => (Text(owner.name), Company { name: owner.title, phone: owner.phone }))
}

pub fn circuits() -> Map<Text, Circuit> {
  Map.of(Line.all, line => (Text(line.name), circuit(line)))
}

fn circuit(line: Line) -> Circuit {
  var route = List<Hop>()
  for (site, tray, first) in stops(line) {
    for fiber in first..=first + 1 {
      route.push(Hop { closure_id: site.name, strand: Strand { tray, fiber } })
    }
  }

  Circuit { name: line.title, owner_id: line.owner.name, backs_up: line.backs_up, route }
}
