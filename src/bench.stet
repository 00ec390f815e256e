// Times the two compilers on a network, and says what the faster one gains and costs.
import extra/timing { Case, Report }
import ./discharge_table { Method, compile }
import ./listing { Page, Sent }
import ./rating { Station }

// The incremental compiler has to save this share of the whole job to be worth its drift.
const worthwhile_saving = 0.1

// The tables alone, or with their text too, which is what someone who runs `compile` waits for.
table Job  | title: Str {
  tables   | "tables alone"
  with_csv | "tables as CSV"
}

// How the incremental compiler's entries compare with the direct one's. `largest` is the largest
// difference beyond the litre that rounding can explain, as a share of the entry.
data Differences { entries: Int = 0, differing: Int = 0, largest: F64 = 0.0 }

pub fn run(title: Str, stations: [Station]) -> Text {
  require stations.size >= 1

  summary(title, stations.size, compare(stations), measure(stations))
}

// A call handles one station and drops its table, as the compile command does.
fn measure(stations: [Station]) -> Report {
  require stations.size >= 1

  inputs = timing.inputs(stations)
  var page = Page()
  timing.run((edit bench) => {
    for method in Method.all {
      bench.time(case_name(:tables, method), inputs, station => compile(station.rating, method))
      bench.time(
        case_name(:with_csv, method),
        inputs,
        station => write_text(station, method, edit page),
      )
    }
  })
}

fn case_name(job: Job, method: Method) -> Text { "{job.name} {method.name}" }

// Returns the last byte, so that the text counts as used.
fn write_text(station: Station, method: Method, edit page: Page) -> u8? {
  var last: u8? = none, sent = Sent()
  page.write_table(station.name, compile(station.rating, method), edit sent, piece => {
    last = piece.last()
  })

  last
}

fn compare(stations: [Station]) -> Differences {
  var found = Differences {}
  for station in stations {
    advanced = compile(station.rating, :incremental)
    for i, entry in compile(station.rating, :direct).entries {
      gap = (Int(advanced.entries[i]) - Int(entry)).abs()
      found.entries += 1
      found.differing += Int(gap > 0)
      if gap > 1 {
        found.largest = max(found.largest, F64(gap - 1) / F64(entry))
      }
    }
  }

  found
}

fn summary(title: Str, station_count: Size, differences: Differences, report: Report) -> Text {
  var text = "{title}: {station_count.with_noun("station", "stations")}, "
    + "{differences.entries.with_commas()} entries\n"
  text += row("", "direct", "incremental", "speedup")
  for job in Job.all {
    (direct, incremental) = cases(report, job)
    text += row(
      job.title,
      network_time(direct, station_count),
      network_time(incremental, station_count),
      speedup(incremental.compare(direct)),
    )
  }

  share = F64(differences.differing) / F64(differences.entries)
  (direct, incremental) = cases(report, :with_csv)
  text
    + "  {percent(share, 1)} of entries differ, by up to about 1 L/s + {percent(differences.largest, 3)}\n"
    + "  {verdict(incremental.compare(direct))}\n"
}

fn cases(report: Report, job: Job) -> (Case, Case) {
  (
    report.get(case_name(job, :direct)) else panic("every case was timed"),
    report.get(case_name(job, :incremental)) else panic("every case was timed"),
  )
}

fn row(title: Str, direct: Str, incremental: Str, speedup: Str) -> Text {
  "  {title.pad_end(14)}{direct.pad_start(13)}{incremental.pad_start(13)}  {speedup}\n"
}

fn network_time(case: Case, station_count: Size) -> Text {
  "{(case.median() * F64(station_count) / 1e6).to_fixed(3)} ms"
}

fn percent(share: F64, places: u8) -> Text { "{(share * 100.0).to_fixed(places)}%" }

fn speedup(comparison: timing.Comparison) -> Text {
  match comparison {
    :faster(times) | :slower(times) => "{times.to_fixed(2)}x"
    :inconclusive(times) => "{times.to_fixed(2)}x, within the noise"
    :too_short => "too short to time"
  }
}

fn verdict(whole_job: timing.Comparison) -> Text {
  match whole_job {
    :faster(times) => {
      saving = 1.0 - 1.0 / times
      answer = if saving >= worthwhile_saving { "worth it" } else { "not worth it" }
      "{answer}: the incremental compiler saves {percent(saving, 0)} of the whole job"
    }
    :slower(_) => "not worth it: the incremental compiler is slower"
    :inconclusive(_) | :too_short => "unclear: the timings don't tell the two apart"
  }
}
