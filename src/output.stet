// Writes a network's tables in order, while several cores compile them.
import cores
import io
import tasks
import ./batches { Batches }
import ./listing { Page, Sent }

// One core does all the writing, and it can't keep up with more than this.
const max_cores = 8

// A core fills one page while its other waits to be written.
const pages_per_core = 2

// A write that's quicker than this can't have read its text, so that needn't be fetched.
const slow_write = 10us

// Saves the tables as `io.save_or_print` does. The cores prepare a round of batches, and then this
// one writes them. Meanwhile the disk works on earlier rounds, and it's slower than either step.
pub fn save(batches: Batches, out: Path) {
  var pages = List.filled_by(core_count(batches) * pages_per_core, _ => Page())
  io.save_or_print(out, add => {
    var sent = Sent()
    add(listing.header)
    for first in 0..batches.count() by pages.size {
      edit round = pages.first_items(batches.count() - first)
      round.parallel_each((i, edit page) => batches.prepare(first + i, edit page))
      for i in 0..round.size { batches.write(first + i, edit round[i], edit sent, add) }
    }
  })
}

// Prints the tables. The first core writes each batch as soon as its turn comes, and prepares
// batches like the others whenever it would have to wait.
//
// Saving can't work this way, because the runtime only starts the disk on a file before its sync
// while no other cores are running.
pub fn print(batches: Batches) { print_on_cores(batches, core_count(batches)) }

fn print_on_cores(batches: Batches, count: Int) {
  with Work = Board.new(batches.count(), count) {
    cores.each(count, core => {
      if core == writer { write_all(batches) } else { prepare_all(batches, core) }
    })
  }
}

fn core_count(batches: Batches) -> Int { min(min(cores.count(), max_cores), batches.count()) }

fn write_all(batches: Batches) {
  io.with_stdout(add => {
    add(listing.header)
    var is_output_slow = false, sent = Sent()
    for _ in 0..batches.count() {
      var job = next_to_write(batches)
      if is_output_slow { fetch(job.page.text()) }
      start = Clock.monotonic()
      batches.write(job.batch, edit job.page, edit sent, add)
      is_output_slow = Clock.monotonic() - start > slow_write
      Work.give_back(job)
    }
  })
}

// Brings another core's text into this one's cache. A pipe shuts its reader out while it copies
// from the writer, so this gives the reader more time.
fn fetch(text: [u8]) {
  for at in 0..text.size by 64 { text.prefetch(at) }
}

fn next_to_write(batches: Batches) -> Job {
  loop {
    if Work.take_next() is some(job) { return job }
    if not prepare_one(batches, writer)
        and not bell(writer).wait_until(forever, () => Work.is_next_ready()) {
      panic("nothing cancels the writer")
    }
  }
}

// This is canceled if the writer fails.
fn prepare_all(batches: Batches, core: Size) {
  while bell(core).wait_until(forever, () => Work.need_not_wait(core))
    and prepare_one(batches, core) {}
}

// Returns false if this core has no free page, or every batch has been started.
fn prepare_one(batches: Batches, core: Size) -> Bool {
  var job = Work.start(core) else return false
  batches.prepare(job.batch, edit job.page)
  Work.finish(job)
  true
}

const writer = 0
const bells = tasks.Notify.new()

// Wakes one core.
fn bell(core: Size) -> tasks.Notify { bells.derive(core) }

// A page goes back to the core that filled it, whose cache still holds it.
data Job { batch: Size, core: Size, page: Page }

// Batches are started in order, so the next to be written is never left without a page.
type Board {
  batch_count: Size,
  started: Size = 0,
  taken: Size = 0,
  free_pages: List<List<Page>>,
  finished: List<Job> = [],
}

locked port Work = Board { need_not_wait, start, finish, is_next_ready, take_next, give_back }

fn Board.new(batch_count: Size, core_count: Size) -> Board {
  Board {
    batch_count,
    free_pages: List.filled_by(core_count, _ => List.filled_by(pages_per_core, _ => Page())),
  }
}

fn Board.need_not_wait(self, core: Size) -> Bool {
  @started == @batch_count or not @free_pages[core].is_empty()
}

fn Board.start(edit self, core: Size) -> Job? {
  if @started == @batch_count { return none }
  page = try @free_pages[core].pop()
  @started += 1
  Job { batch: @started - 1, core, page }
}

fn Board.finish(edit self, take job: Job) {
  if job.batch == @taken { bell(writer).wake_all() }
  @finished.push(job)
}

fn Board.is_next_ready(self) -> Bool { @finished.any(job => job.batch == @taken) }

fn Board.take_next(edit self) -> Job? {
  at = try @finished.find_where(job => job.batch == @taken)
  @taken += 1
  @finished.swap_remove(at)
}

fn Board.give_back(edit self, take job: Job) {
  bell(job.core).wake_all()
  @free_pages[job.core].push(take job.page)
}
