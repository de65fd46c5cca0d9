// A game goes a year at a time. The keepers spend the dry season's days on jobs, the seasons pass,
// and then the next party tries the bridge.
import ./crossing { Crossing, Party, is_safe }
import ./network { Network }
import ./trails { Trail }
import ./weather { Monsoon, Seed }
import ./work { Job, Refusal, is_done, is_possible }
import ./year { Year, is_later }

const first_days = 6

// The first crossing by a party, with the bridge as it was that day.
pub data Photo { year: Int, crossing: Crossing }

pub type Game {
  pub readonly seed: Seed,
  pub readonly year: Int,
  pub readonly days_left: Int,
  pub readonly bridge: Network,
  pub readonly album: List<Photo>,
}
  claim @year >= 1 and 0 <= @days_left <= first_days + @album.size
  // The album has each party once at most, in order.
  claim every i in 0..@album.size { Int(@album[i].crossing.party) == i }
  // Its years go up, and are all past.
  claim every i in 0..@album.size {
    1 <= @album[i].year < @year and (i == 0 or @album[i - 1].year < @album[i].year)
  }
  // Whatever is done to a game, even by a method that's added later, no root is hurried: it's
  // either one job that costs its days, or one year.
  claim every method {
    @seed == old @seed
      and (identical(self, old self) or is_a_job(old self, self) or is_a_year(old self, self))
  }
  // A photo is never lost or changed.
  claim every method {
    @album.size >= (old @album).size and @album[..(old @album).size] == old @album
  }

spec fn is_a_job(before: Game, after: Game) -> Bool {
  after.year == before.year and after.album == before.album and any job: Job {
    is_possible(before.bridge, job)
      and is_done(before.bridge, job, after.bridge)
      and after.days_left == before.days_left - job.task.days
  }
}

// The year that passes is the one that was foreseen, and nothing else happens to the bridge. The
// new year has six days, and one more for each photo.
pub spec fn is_a_year(before: Game, after: Game) -> Bool {
  after.year == before.year + 1
    and after.bridge == before.year_ahead().stages[3].after
    and is_later(before.bridge, after.bridge, 4)
    and takes_the_due_photo(before, after)
    and after.days_left == 6 + after.album.size
}

// The party that's waiting gets its photo just when there's a safe way over, and nobody else does.
// That photo shows this bridge.
spec fn takes_the_due_photo(before: Game, after: Game) -> Bool {
  is_just = every party: Party {
    if Int(party) == before.album.size {
      (after.album.size > Int(party))
        == any trail: Trail { is_safe(trail, after.bridge, party.load) }
    }
  }

  is_just
    and before.album.size <= after.album.size <= before.album.size + 1
    and every photo in after.album[before.album.size..] {
      photo.crossing.bridge == after.bridge and photo.year == before.year
    }
}

pub fn Game.new(seed: Seed) -> Game {
  claim result.seed == seed
    and result.year == 1
    and result.days_left == 6
    and result.album.is_empty()
  claim every root in result.bridge.roots { root is none }

  Game { seed, year: 1, days_left: first_days, bridge: Network(), album: [] }
}

// Each new crossing brings another neighbor to help.
pub fn Game.days_a_year(self) -> Int { first_days + @album.size }

// It's none once the whole village has crossed.
pub fn Game.next_party(self) -> Party? {
  claim every party: Party { (result == party) == (Int(party) == @album.size) }

  Party.all.first_where(party => Int(party) == @album.size)
}

pub fn Game.monsoon_after(self, years: Size) -> Monsoon { weather.monsoon_in(@seed, @year + years) }

pub fn Game.refusal_of(self, job: Job) -> Refusal? {
  claim (result is none) == (is_possible(@bridge, job) and job.task.days <= @days_left)

  if work.refusal_of(@bridge, job) is some(refusal) { return refusal }
  if job.task.days > @days_left { :no_days } else { none }
}

pub fn Game.work(edit self, job: Job) {
  claim succeeds == (is_possible(old @bridge, job) and job.task.days <= old @days_left)
  claim if fails { identical(self, old self) } else { @days_left == old @days_left - job.task.days }
  claim if succeeds { is_done(old @bridge, job, @bridge) }
  claim @seed == old @seed and @year == old @year and @album == old @album
  claim if succeeds and job.task == :cut { @days_left == old @days_left - 1 }

  if @refusal_of(job) is some(refusal) { fail refusal }
  @bridge = work.after_job(@bridge, job)
  @days_left -= job.task.days
}

// What will happen if the year passes with the bridge as it is.
pub fn Game.year_ahead(self) -> Year {
  claim result.stages[0].before == @bridge and result.weather == weather.weather_in(@seed, @year)

  // The almanac never foretells one monsoon and sends another.
  claim result.weather.monsoon == @monsoon_after(0)

  Year.of(@bridge, weather.weather_in(@seed, @year))
}

pub fn Game.pass_year(edit self) {
  claim is_a_year(old self, self)

  @bridge = @year_ahead().bridge_at_end()
  if @next_party() is some(party) and Crossing.find(@bridge, party) is some(crossing) {
    @album.push(Photo { year: @year, crossing })
  }

  @year += 1
  @days_left = @days_a_year()
}
