// Runs the commands on made-up networks, against the slow model and each other.
import csv
import decimal
import random
import server/scenarios { CommandResult, read_file_bytes, run_command }
import ../figures { Figures }
import ../fixtures { coarse_segments, odd_segments, pick }
import ../main { with_ratings }
import ../model
import ../rating { Segment }
import ../sheets { header }

// A made-up network, with its file and the options to compile it by.
data Trial { stations: List<List<Segment>>, input: Text, options: Text }

fn any_trial(seed: Int, figures: Figures) -> Trial {
  var rng = random.new(seed)
  stations = List.filled_by(rng.between(1, 3), _ => {
    is_coarse = figures is :three and rng.chance(0.5)
    if is_coarse { coarse_segments(rng.below(1 << 40)) } else { odd_segments(rng.below(1 << 40)) }
  })

  method = pick(edit rng, ["--method direct", "--method incremental"])
  Trial {
    input: ratings_file(stations, rng.chance(0.5)),
    stations,
    options: if figures is :three { "{method} --three-figures" } else { method },
  }
}

// Lists the stations' rows one station after another, or else the first row of each, and so on.
fn ratings_file(stations: [List<Segment>], is_interleaved: Bool) -> Text {
  var rows = List<(Int, Text)>()
  for station, segments in stations {
    for i, Segment { from, to, curve } in segments {
      (bottom, top, offset) =
        (decimal.text(from, 3), decimal.text(to, 3), decimal.text(curve.offset, 9))
      row = "s{station},{bottom},{top},{curve.coefficient},{offset},{curve.exponent}\n"
      rows.push((if is_interleaved { i } else { station }, row))
    }
  }

  header + rows.sorted_by(row => row.0).map(row => row.1).join("")
}

fn expect_tables(stations: [List<Segment>], text: Str, figures: Figures) {
  rows = csv.rows(text, ',')
  var at = 1
  for station, segments in stations {
    var entries = List<u32>()
    for stage in segments[0].from..=segments[segments.size - 1].to {
      mark = if segments.find_where(each => each.from == stage) is some(i) { "{i + 1}" } else { "" }
      entry = rows[at][2].to_int() else panic("a discharge is a number")
      expect rows[at].join(",") == "s{station},{stage},{entry},{mark}"
      entries.push(u32(entry))
      at += 1
    }

    model.expect_rules(segments, entries, figures)
  }

  expect at == rows.size
}

test "any network gets tables that keep the rules, or none at all if a station can't have one" (
  seed: Int,
) with scenarios {
  figures = each(Figures.all, Figures.three)
  Trial { stations, input, options } = any_trial(seed, figures)
  with_ratings(input, () => {
    result = run_command("compile r.csv {options}")
    if result.exit_code == 0 {
      expect_tables(stations, result.stdout, figures)
    } else {
      expect result.exit_code == 1 and result.stdout == ""
      expect stations.any(segments => not model.has_table(segments, figures))
    }
  })
}

test "any station that compiles alone gets a file with that table, which is ok" (seed: Int)
    with scenarios {
  Trial { stations, input, options } = any_trial(seed, each(Figures.all, Figures.three))
  with_ratings(input, () => {
    exported = run_command("export r.csv -o new {options}")
    var statuses: Text = "station,status\n", exit_code = 0
    for i in 0..stations.size {
      own = header + input.lines().filter(row => row.starts_with("s{i},")).join("\n")
      alone = run_command("compile - {options}", input: own)
      if alone.exit_code == 0 {
        expect run_command("show new/s{i}.dtb") == alone
        statuses.add("s{i},ok\n")
        continue
      }

      expect read_file_bytes("new/s{i}.dtb") is none
      exit_code = 1

      // `verify` lists a station that's only withheld for three figures.
      if run_command("compile -", input: own).exit_code == 0 { statuses.add("s{i},missing\n") }
    }

    compiled = run_command("compile r.csv {options}")
    expect exported.exit_code == exit_code and compiled.exit_code == exit_code
    expect exported.stderr == compiled.stderr
    expect run_command("verify r.csv new")
      == CommandResult { exit_code, stdout: statuses, stderr: run_command("compile r.csv").stderr }
  })
}
