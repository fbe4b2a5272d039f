// Says when the next beat is due. It can be stopped partway through a beat, and then carries on
// from there. There's no clock here, so the caller passes `now`, which is how long the program has
// run.

pub type Metronome {
  pub readonly period: Duration,
  // What was left of the beat when the metronome last started, stopped or ticked.
  pub readonly left: Duration,
  // When it last started or ticked. This is none while it's stopped.
  pub readonly since: Duration? = none,
} where period > 0s
  claim 0s <= @left <= @period

// It's stopped, with a whole beat to go.
pub fn Metronome.new(period: Duration) -> Metronome {
  require period > 0s

  claim result.period == period and result.left == period and result.since is none

  Metronome { period, left: period }
}

pub fn Metronome.time_left(self, now: Duration) -> Duration {
  // Time runs out as it passes, and only while the metronome runs.
  claim if @since is none { result == @left }
  claim if @since is some(start) and 0s <= start <= now { result == max(@left - (now - start), 0s) }

  since = @since else return @left
  (@left - (now - since)).clamp(0s, @left)
}

// Starts or stops it. If it's that way already, nothing changes.
pub fn Metronome.set_running(edit self, is_running: Bool, now: Duration) {
  claim (@since is not none) == is_running and @period == old @period
  claim if (old @since is not none) == is_running { self == old self }

  // **Stopping and starting win no time, and lose none.**
  claim @time_left(now) == (old self).time_left(now)

  if (@since is not none) == is_running { return }
  @left = @time_left(now)
  @since = if is_running { now } else { none }
}

// Begins the next beat. A tick that comes a little late shortens that beat, so that the tempo
// doesn't drag. After a longer stall, the piece carries on with a whole beat.
pub fn Metronome.tick(edit self, now: Duration) {
  claim @since == some(now) and @period == old @period

  // **However late the tick, I get at least half a beat to act in.**
  claim @left >= @period - @left

  // **The next beat is due one period after this one was,** if that leaves half a beat.
  claim if old @since is some(start) and 0s <= start <= now {
    late = now - start - old @left
    if late >= 0s {
      @left == if late <= @period - late { @period - late } else { @period }
    }
  }

  lateness = @lateness(now)
  shortened = @period - lateness
  @left = if shortened >= lateness { shortened } else { @period }
  @since = now
}

// Starts on a tick of another metronome, which is due by now. If that tick is a little late, this
// one makes it up, as it would one of its own.
pub fn Metronome.take_over(edit self, other: Metronome, now: Duration) {
  require @since is none

  claim @since is not none and @period == old @period and @left <= old @left

  // **The rest of the beat runs from when that tick was due,** if it's within half a period.
  claim if other.since is some(start) and 0s <= start <= now and @since is some(begun) {
    late = now - start - other.left
    if late >= 0s {
      @left - (now - begun) == if late <= @period - late { old @left - late } else { old @left }
    }
  }

  lateness = other.lateness(now)
  made_up = if lateness <= @period - lateness { lateness } else { 0s }

  // What this beat is too short to make up is left for its own tick, which is then overdue.
  @since = now - max(made_up - @left, 0s)
  @left = max(@left - made_up, 0s)
}

// How long ago the next tick fell due.
fn Metronome.lateness(self, now: Duration) -> Duration {
  since = @since else panic("a stopped metronome doesn't tick")
  max(now - since - @left, 0s)
}
