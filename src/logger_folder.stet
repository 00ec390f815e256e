// A folder that has a file for each station's logger.
import cores
import csv
import io
import ./discharge_table { Method }
import ./logger_file
import ./roster { Roster, file_name }
import ./verdict { Status }
import ./rating { Station }

pub fn path_of(folder: Path, station: Station) -> Path { "{folder}/{file_name(station.name)}" }

// Saves each station's file, and prints its row once it's saved.
pub fn export(roster: Roster, method: Method, folder: Path) {
  // A station's path is only given that station's whole table, as `compile` makes it.
  claim before io.save(path, data) {
    last path_of(_, station) returned own
      and identical(path, own)
      and logger_file.holds(data, station.name, discharge_table.compile(station.rating, method))
  }

  claim if succeeds { io.save.calls.size == roster.stations.size }
  claim never uses files except [io.make_folders, io.save]

  io.make_folders(folder)
  print_row(["station", "file", "crc32"])
  for station in roster.stations {
    bytes = file_of(station, method)
    io.save(path_of(folder, station), bytes)
    print_row([station.name, file_name(station.name), Int(logger_file.checksum(bytes)).hex(8)])
  }
}

fn file_of(station: Station, method: Method) -> List<u8> {
  logger_file.encode(station.name, discharge_table.compile(station.rating, method))
}

// Returns the status of each station's file. It fails if one is there, but can't be read.
pub fn statuses(roster: Roster, folder: Path) -> List<Status> {
  cores.map(roster.stations, station => status_in(folder, station))
}

fn status_in(folder: Path, station: Station) -> Status {
  file = io.read(path_of(folder, station), logger_file.max_bytes) catch e {
    if e.reason is :missing { return :missing }
    if e.reason is :too_large { return :damaged }
    fail e
  }

  verdict.status_of(file, station)
}

pub fn print_statuses(roster: Roster, statuses: [Status]) {
  print_row(["station", "status"])
  for i, station in roster.stations { print_row([station.name, statuses[i].name]) }
}

fn print_row(cells: [Text]) {
  var writer = csv.Writer.for_programs(',', line_ending: :lf)
  writer.write_row(cells)
  io.write_stdout(writer.take_text())
}
