// The game in progress. Its diary is kept in the browser, and is the same in every tab.
import storage
import widgets/toasts
import ./rules/diary { Diary }
import ./rules/work { Job }

live slot = storage.slot("diary", Diary {})

// The past years are replayed apart from this one, so that a job doesn't replay them all.
pub live seed = @slot.value.seed
live years = @slot.value.years
live new_year = diary.after_years(@seed, @years)

pub live game = diary.with_jobs(@new_year, @slot.value.jobs)
pub live record = @slot.value
pub live is_unreadable = @slot.is_unreadable
pub live can_undo = not @slot.value.jobs.is_empty()

pub fn add_job(job: Job) -> Bool { write(Diary { ..@record, jobs: @record.jobs + [job] }) }

pub fn undo_job() {
  var next = copy @record
  _ = next.jobs.pop()
  _ = write(next)
}

pub fn end_year() -> Bool {
  var next = copy @record
  next.end_year()
  write(next)
}

pub fn start_over() { _ = write(Diary { seed: u32(Random.below(1_000_000)) }) }

data MovedOn {}

// A frozen tab misses what the others save. So this replaces only the diary that's on show. If
// another is saved, it shows that one instead, and returns false.
fn write(next: Diary) -> Bool {
  shown = copy @record
  @slot.change(it => {
    if it != shown { fail MovedOn {} }
    it = next
  }) catch _ {
    @slot.read_again()
    toasts.show("This game has moved on in another tab, so that wasn't done. Here it is now.")
    return false
  }

  true
}
