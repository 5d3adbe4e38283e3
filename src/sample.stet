// An invented catchment with a year of readings, for trying the app before it has real stations.
import calls
import random
import time { Date }
import server/backend { Staff, Tx }
import ../share/bands { Band, Bands, Level, Metres }
import ../share/gaps { Reading }
import ../share/ratings { CubicMetresPerSecond, Flow, Point, Points, Rating, usual_tolerance }
import ./measurements
import ./readings
import ./rows { Finding, Note, PlaceName, Station }
import ./state { State }

// `scale` is the depth in metres at which High begins. `today` is the depth today, as a share of
// it.
table Site | title: Str       | river: Str    | scale: F64 | today: F64 | directions: Str {
  alder    | "Alder Bridge"   | "River Lenn"  | 1.8        | 1.62       | "Use the cableway. The key is in the gauge hut, and two people are needed above 2 m."
  cray     | "Cray Mill"      | "River Lenn"  | 2.4        | 1.12       | "Park behind the mill. Measure from the upstream side of the footbridge."
  dunmow   | "Dunmow Weir"    | "River Lenn"  | 3.0        | 0.84       | "Take the boat, and keep 50 m above the weir."
  fell     | "Fellside"       | "Harrow Beck" | 0.9        | 1.21       | "The track floods, so walk in from the road."
  hart     | "Hart's Ford"    | "Harrow Beck" | 1.2        | 0.71       | "It can be waded below 0.6 m."
  marsh    | "Marsh Lane"     | "River Ouzel" | 1.5        | 0.36       | "Clear the weed from the gauge board first."
  priory   | "Priory Meadows" | "River Ouzel" | 2.0        | 0.66       | "There are cattle in the field. Shut the gate."
}

const days = 365

export mutation load(_staff: Staff, edit db: State, edit tx: Tx) {
  if db.stations.size() > 0 {
    fail calls.invalid("The sample can only be loaded while there are no stations.")
  }

  today = db.today(tx.now)
  for site in Site.all {
    invariant db.has_good_dates(since: old db, today)
    invariant measurements.has_only_new_entries(db, since: old db)

    id = tx.new_id()
    db.stations.insert(id, station_at(site))
    read = readings_at(site, today)
    for reading in read {
      invariant db.has_good_dates(since: old db, today)

      readings.enter(edit db, id, reading, today)
    }

    for finding in findings_at(site, read) {
      invariant measurements.has_only_new_entries(db, since: old db)

      measurements.add_without_visit(edit db, edit tx, id, finding)
    }
  }
}

fn level(metres: F64) -> Level {
  Metres.units(Int(((metres * 100.0).round() * 10.0).to_int_clamped(0, 99_000)))
}

fn station_at(site: Site) -> Station {
  (middle, high, flood) = (level(site.scale * 0.5), level(site.scale), level(site.scale * 1.5))
  var drawn: List<Band> = [
    Band { id: 1, name: "Low", from: none, below: middle, needed: 3 },
    Band { id: 2, name: "Middle", from: middle, below: high, needed: 4 },
    Band { id: 3, name: "High", from: high, below: flood, needed: 3 },
    Band { id: 4, name: "Flood", from: flood, below: none, needed: 2 },
  ]

  // The small streams have three bands.
  if site.scale < 1.6 {
    drawn.truncate(3)
    drawn[2].below = none
  }

  Station {
    name: PlaceName.of(site.title) else panic("the sample's names are short"),
    river: PlaceName.of(site.river) else panic("the sample's names are short"),
    directions: Note.of(site.directions) else panic("the sample's directions are short"),
    bands: Bands.of(drawn) else panic("the sample's bands are in order"),
    rating: rating_at(site),
  }
}

fn flow_at(site: Site, at: Level, share_of_true: F64 = 1.0) -> Flow {
  depth = F64(at.units) / 1000.0
  litres = 5_000.0 * site.scale * depth * depth.sqrt() * share_of_true
  CubicMetresPerSecond.units(litres.to_int_clamped(0, 1_000_000))
}

fn rating_at(site: Site) -> Rating {
  points = [0.25, 0.5, 0.75, 1.0, 1.25, 1.5, 1.75].map(share => {
    at = level(share * site.scale)
    Point { level: at, flow: flow_at(site, at) }
  })

  Rating {
    tolerance: usual_tolerance,
    points: Points.of(points) else panic("flow rises with depth"),
  }
}

// Storms fill the river and it drains slowly, over a base that's lowest half a year ago.
fn readings_at(site: Site, today: Date) -> List<Reading> {
  var weather = random.new(u64(Int(site)) + 1), runoff = 0.0, read = List<Reading>()
  for age in reverse 0..days {
    wetness = (F64(age) / F64(days) * 2.0 - 1.0).abs()
    is_storm = weather.float() < 0.04 + 0.1 * wetness
    runoff = runoff * 0.8 + (if is_storm { weather.float() * (0.3 + 0.6 * wetness) } else { 0.0 })
    share = if age <= 1 { site.today - 0.11 * F64(age) } else { 0.28 + 0.3 * wetness + runoff }
    day = today.plus_days(-age) else continue
    read.push(Reading { day, level: level(share * site.scale) })
  }

  read
}

// Routine visits catch whatever level there happens to be, which is why the rare bands have gaps.
fn findings_at(site: Site, read: [Reading]) -> List<Finding> {
  var findings = List<Finding>()
  for i, reading in read {
    if i % (41 + 5 * Int(site)) != 17 { continue }
    findings.push(Finding {
      taken_on: reading.day,
      level: reading.level,
      flow: flow_at(site, reading.level),
    })
  }

  // Yesterday's flood was badly measured here, so that there's something to check.
  if site is :alder {
    flood = read[read.size - 2]
    findings.push(Finding {
      taken_on: flood.day,
      level: flood.level,
      flow: flow_at(site, flood.level, share_of_true: 0.6),
    })
  }

  findings
}
