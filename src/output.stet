// Writes a network's tables in order, while several cores compile them.
import cores
import io
import ./batches { Batches, batches_have_every_table, tables_text }
import ./board { Board, Job, Work, bell, pages_per_core, writer }
import ./discharge_table { Table }
import ./listing { Page, Sent, table_text }

// One core does all the writing, and it can't keep up with more than this.
const max_cores = 8

// A write that's quicker than this can't have read its text, so that needn't be fetched.
const slow_write = 10us

// Saves the tables as `io.save_or_print` does. The cores prepare a round of batches, and then this
// one writes them. Meanwhile the disk works on earlier rounds, and it's slower than either step.
pub fn save(batches: Batches, out: Path) {
  var sent = Sent()
  io.save_or_print(
    out,
    add => write_in_rounds(batches, core_count(batches) * pages_per_core, edit sent, add),
  )
}

fn write_in_rounds<E>(batches: Batches, round_size: Size, edit sent: Sent, add: fn([u8]) fails E) {
  claim if succeeds { sent.text == old sent.text + whole_text(batches) }

  var pages = List.filled_by(round_size, _ => Page())
  sent.pass(listing.header, add)
  for first in 0..batches.count() by round_size {
    // Each round carries on where the one before it stopped.
    invariant sent.text
      == old sent.text + listing.header + batches.text_before(min(first, batches.count()))

    edit round = pages.first_items(batches.count() - first)
    round.parallel_each((i, edit page) => batches.prepare(first + i, edit page))
    for i in 0..round.size {
      invariant every k in i..round.size { batches.is_prepared(first + k, round[k]) }
      invariant sent.text == old sent.text + listing.header + batches.text_before(first + i)

      batches.write(first + i, edit round[i], edit sent, add)
    }
  }

  proof batches_have_every_table(batches)
}

// What a logger has to get: the header, and then each station's table once, in order.
spec fn whole_text(batches: Batches) -> [u8] {
  listing.header
    + tables_text(batches.network, batches.method, 0, batches.network.packed.station_count())
}

// Prints what `print` would for a network of just this station.
pub fn print_table(station: Str, table: Table) {
  var sent = Sent()
  write_alone(station, table, edit sent, piece => io.write_stdout(piece))
}

fn write_alone<E>(station: Str, table: Table, edit sent: Sent, add: fn([u8]) fails E) {
  claim if succeeds {
    sent.text == old sent.text + listing.header + table_text(station, table)
  }

  var page = Page()
  sent.pass(listing.header, add)
  page.write_table(station, table, edit sent, add)
}

// Prints the tables. The first core writes each batch as soon as its turn comes, and prepares
// batches like the others whenever it would have to wait.
//
// Saving can't work this way, because the runtime only starts the disk on a file before its sync
// while no other cores are running.
pub fn print(batches: Batches) { print_on_cores(batches, core_count(batches)) }

fn print_on_cores(batches: Batches, count: Int) {
  with Work = Board.new(batches.count(), count) {
    cores.each(count, core => {
      if core == writer { write_all(batches) } else { prepare_all(batches, core) }
    })
  }
}

fn core_count(batches: Batches) -> Int { min(min(cores.count(), max_cores), batches.count()) }

fn write_all(batches: Batches) {
  var sent = Sent()
  io.with_stdout(add => write_in_turn(batches, edit sent, add))
}

fn write_in_turn<E>(batches: Batches, edit sent: Sent, add: fn([u8]) fails E) {
  // `prepare_one` and the Board each prove their part of this condition.
  claim if succeeds and gets_prepared_jobs(batches) {
    sent.text == old sent.text + whole_text(batches)
  }

  sent.pass(listing.header, add)
  var is_output_slow = false
  for batch in 0..batches.count() {
    invariant if gets_prepared_jobs(batches) {
      sent.text == old sent.text + listing.header + batches.text_before(batch)
    }

    var job = next_to_write(batches)
    if job.batch != batch { panic("the Board hands over the batches in order") }
    if is_output_slow { fetch(job.page.text()) }
    start = Clock.monotonic()
    batches.write(batch, edit job.page, edit sent, add)
    is_output_slow = Clock.monotonic() - start > slow_write
    Work.give_back(job)
  }

  proof batches_have_every_table(batches)
}

spec fn gets_prepared_jobs(batches: Batches) -> Bool {
  every next_to_write(_) returned job { batches.is_prepared(job.batch, job.page) }
}

// Brings another core's text into this one's cache. A pipe shuts its reader out while it copies
// from the writer, so this gives the reader more time.
fn fetch(text: [u8]) {
  for at in 0..text.size by 64 { text.prefetch(at) }
}

fn next_to_write(batches: Batches) -> Job {
  claim last Work.take_next returned some(job) and identical(job, result)

  loop {
    if Work.take_next() is some(job) { return job }
    if not prepare_one(batches, writer)
        and not bell(writer).wait_until(forever, () => Work.is_next_ready()) {
      panic("nothing cancels the writer")
    }
  }
}

// This is canceled if the writer fails.
fn prepare_all(batches: Batches, core: Size) {
  while bell(core).wait_until(forever, () => Work.need_not_wait(core))
    and prepare_one(batches, core) {}
}

// Returns false if this core has no free page, or every batch has been started.
fn prepare_one(batches: Batches, core: Size) -> Bool {
  claim before Work.finish(job) { batches.is_prepared(job.batch, job.page) }

  var job = Work.start(core) else return false
  batches.prepare(job.batch, edit job.page)
  Work.finish(job)
  true
}
