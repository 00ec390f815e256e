// Shares out batches among the cores, and hands the finished ones to the writer in order.
import tasks
import ./listing { Page }

// A core fills one page while its other waits to be written.
pub const pages_per_core = 2

// The core that does all the writing.
pub const writer = 0

const bells = tasks.Notify.new()

// Wakes one core.
pub fn bell(core: Size) -> tasks.Notify { bells.derive(core) }

// A page goes back to the core that filled it, whose cache still holds it.
pub data Job { batch: Size, core: Size, page: Page }

// Batches are started in order, so the next to be written is never left without a page.
pub type Board {
  batch_count: Size,
  started: Size = 0,
  taken: Size = 0,
  free_pages: List<List<Page>>,
  finished: List<Job> = [],
}
  // Only `finish` adds a job, and none is changed while it waits.
  claim every method except [finish] {
    every job in @finished {
      any kept in old @finished { identical(kept, job) }
    }
  }

pub locked port Work = Board { need_not_wait, start, finish, is_next_ready, take_next, give_back }

pub fn Board.new(batch_count: Size, core_count: Size) -> Board {
  Board {
    batch_count,
    free_pages: List.filled_by(core_count, _ => List.filled_by(pages_per_core, _ => Page())),
  }
}

pub fn Board.need_not_wait(self, core: Size) -> Bool {
  @started == @batch_count or not @free_pages[core].is_empty()
}

pub fn Board.start(edit self, core: Size) -> Job? {
  claim if result is some(job) {
    job.batch == old @started and @started == job.batch + 1
  } else {
    @started == old @started
  }

  if @started == @batch_count { return none }
  page = try @free_pages[core].pop()
  @started += 1
  Job { batch: @started - 1, core, page }
}

pub fn Board.finish(edit self, take job: Job) {
  claim identical(@finished, old @finished + [job])

  if job.batch == @taken { bell(writer).wake_all() }
  @finished.push(job)
}

pub fn Board.is_next_ready(self) -> Bool { @finished.any(job => job.batch == @taken) }

pub fn Board.take_next(edit self) -> Job? {
  claim if result is some(job) {
    job.batch == old @taken and @taken == job.batch + 1
  } else {
    @taken == old @taken
  }

  claim if result is some(job) {
    any kept in old @finished { identical(kept, job) }
  }

  at = try @finished.find_where(job => job.batch == @taken)
  @taken += 1
  @finished.swap_remove(at)
}

pub fn Board.give_back(edit self, take job: Job) {
  bell(job.core).wake_all()
  @free_pages[job.core].push(take job.page)
}
