// A folder that has a file for each station's logger.
import csv
import io
import ./discharge_table { Method }
import ./logger_file
import ./packed_network { Station }
import ./roster { Roster, file_name }

pub fn path_of(folder: Path, station: Station) -> Path { "{folder}/{file_name(station.name)}" }

// Saves each station's file, and prints its row once it's saved.
pub fn export(roster: Roster, method: Method, folder: Path) {
  io.make_folders(folder)
  print_row(["station", "file", "crc32"])
  for station in roster.stations {
    bytes = file_of(station, method)
    io.save(path_of(folder, station), bytes)
    print_row([station.name, file_name(station.name), Int(logger_file.checksum(bytes)).hex(8)])
  }
}

fn file_of(station: Station, method: Method) -> List<u8> {
  logger_file.encode(station.name, discharge_table.compile(station.rating, method))
}

fn print_row(cells: [Text]) {
  var writer = csv.Writer.for_programs(',', line_ending: :lf)
  writer.write_row(cells)
  io.write_stdout(writer.take_text())
}
