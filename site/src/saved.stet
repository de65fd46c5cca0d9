// The game in progress. Its diary is kept in the browser, and is the same in every tab.
import storage
import ./rules/diary { Diary }
import ./rules/work { Job }

live slot = storage.slot("diary", Diary {})

// The past years are replayed apart from this one, so that a job doesn't replay them all.
live seed = @slot.value.seed
live years = @slot.value.years
live new_year = diary.after_years(@seed, @years)

pub live game = diary.with_jobs(@new_year, @slot.value.jobs)
pub live record = @slot.value
pub live can_undo = not @slot.value.jobs.is_empty()

pub fn add_job(job: Job) { @slot.change(it => it.jobs.push(job)) }

pub fn undo_job() {
  @slot.change(it => { _ = it.jobs.pop() })
}

pub fn end_year() { @slot.change(it => it.end_year()) }

pub fn start_over() { @slot.set(Diary { seed: u32(Random.below(1_000_000)) }) }
