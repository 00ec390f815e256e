// A network whose ratings have all been accepted. Only this can be compiled, so that no rating is
// found to be bad after part of the tables has been written.
import parallel
import ./curve
import ./figures { Figures }
import ./names { appearance }
import ./packed_network { PackedNetwork }
import ./rating { Rating, Station, is_acceptable }

// This many ratings are worth a thread's while to check.
pub const ratings_per_check = 512

pub type CheckedNetwork { pub readonly packed: PackedNetwork, pub readonly figures: Figures }
  claim are_acceptable(@packed, @figures) and are_distinct(@packed)

pub spec fn are_acceptable(packed: PackedNetwork, figures: Figures) -> Bool {
  every station in 0..packed.station_count() { is_acceptable(packed.segments_of(station), figures) }
}

// Says that no two stations have names that are the same, or that look alike.
pub spec fn are_distinct(packed: PackedNetwork) -> Bool {
  every j in 0..packed.station_count() {
    every i in 0..j {
      packed.name_of(i).utf8() is some(earlier)
        and packed.name_of(j).utf8() is some(later)
        and appearance(earlier) != appearance(later)
    }
  }
}

pub fn CheckedNetwork.new(take packed: PackedNetwork, figures: Figures) -> CheckedNetwork {
  proved require are_acceptable(packed, figures) and are_distinct(packed)

  claim identical(result.packed, packed) and result.figures == figures

  CheckedNetwork { packed, figures }
}

pub fn CheckedNetwork.of(stations: [Station], figures: Figures = :all) -> CheckedNetwork {
  proved require every station in stations { station.rating.figures == figures }
  proved require every j in 0..stations.size {
    every i in 0..j { appearance(stations[i].name) != appearance(stations[j].name) }
  }

  claim result.packed.station_count() == stations.size and result.figures == figures
  claim every i, station in stations {
    result.packed.has_station(i, station.name, station.rating.segments)
  }

  CheckedNetwork(PackedNetwork.of(stations), figures)
}

// Returns true if no station's rating is refused.
pub fn check_ratings(packed: PackedNetwork, figures: Figures = :all) -> Bool {
  claim result == are_acceptable(packed, figures)

  count = packed.station_count()
  verdicts = parallel.filled_by(count.ceil_div(ratings_per_check), part => {
    check_part(
      packed,
      figures,
      part * ratings_per_check,
      min((part + 1) * ratings_per_check, count),
    )
  })

  prove if verdicts.all(is_good => is_good) {
    every station in 0..count { is_acceptable(packed.segments_of(station), figures) }
  } by {
    prove every station in 0..count {
      verdicts[station / ratings_per_check] and is_acceptable(packed.segments_of(station), figures)
    }
  }

  verdicts.all(is_good => is_good)
}

fn check_part(packed: PackedNetwork, figures: Figures, from: Size, to: Size) -> Bool {
  require to <= packed.station_count()

  claim result == every station in from..to { is_acceptable(packed.segments_of(station), figures) }

  for station in from..to {
    segments = packed.segments(station)
    if segments.is_empty() { return false }
    _ = Rating(segments, figures) catch _ { return false }
  }

  true
}

// Checking a rating again costs less than keeping it.
pub fn CheckedNetwork.rating(self, station: Size) -> Rating {
  require station < @packed.station_count()

  claim never panics
  claim identical(result.segments, @packed.segments_of(station)) and result.figures == @figures

  Rating(@packed.segments(station), @figures) catch _ { never }
}

pub fn CheckedNetwork.entry_count(self, station: Size) -> Int {
  require station < @packed.station_count()

  spec segments = @packed.segments_of(station)
  claim never panics
  claim result == segments[segments.size - 1].to - segments[0].from + 1
  claim 1 < result <= 2 * curve.max_stage + 1

  @packed.entry_count(station)
}

pub fn CheckedNetwork.stations(self) -> List<Station> {
  List.filled_by(@packed.station_count(), i => Station {
    name: @packed.name(i),
    rating: @rating(i),
  })
}
