// Writes a network's tables in order, while several cores compile them.
import cores
import io
import ./batches { Batches }
import ./listing { Page }

// One core does all the writing, and it can't keep up with more than this.
const max_cores = 8

// A core fills one page while its other waits to be written.
const pages_per_core = 2

// Saves the tables as `io.save_or_print` does. The cores prepare a round of batches, and then this
// one writes them. Meanwhile the disk works on earlier rounds, and it's slower than either step.
pub fn save(batches: Batches, out: Path?) {
  var pages = List.filled_by(min(cores.count(), max_cores) * pages_per_core, _ => Page())
  io.save_or_print(out, add => {
    add(listing.header)
    for first in 0..batches.count() by pages.size {
      edit round = pages.first_items(batches.count() - first)
      round.parallel_each((i, edit page) => batches.prepare(first + i, edit page))
      for i in 0..round.size { batches.write(first + i, edit round[i], add) }
    }
  })
}
