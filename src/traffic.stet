// Measures how often each link's own two cities ask for each other, and how long they then talk.
// Time is cut into periods, and an estimate covers the latest ones.
import shared_state { Table, Visitor }
import ./circuits { SessionId }
import ./topology { LinkId }

pub const periods_per_window = 30
const recent_periods = 3

pub data Estimate { arrivals_per_second: F64 = 0.0, mean_length: Duration = 0s }

// In erlangs: how many sessions would be under way on average, if none were turned away.
pub fn Estimate.load(self) -> F64 { @arrivals_per_second * @mean_length.float_seconds() }

data Tally {
  span: Duration = 0s,
  arrivals: Int = 0,
  starts: Int = 0,
  ends: Int = 0,
  session_time: Duration = 0s,
}

// Sessions that are still under way count too. Timing only those that have ended would miss the
// long ones, and would know nothing of a link whose sessions are all still going.
fn Tally.mean_length(self) -> Duration? {
  sessions = max(@starts, @ends)
  if sessions == 0 and @session_time == 0s { return none }
  @session_time / max(sessions, 1)
}

type Meter {
  counted_until: MonotonicTime,
  under_way: Size = 0,
  current: Tally = Tally {},
  closed: Deque<Tally> = Deque(),  // The periods that the window covers, oldest first.
  estimate: Estimate = Estimate {},
  recent: Estimate = Estimate {},

  // Only the proofs need this.
  sessions: ProofOnly<SpecSet<SessionId>> = proof_only(SpecSet<SessionId>()),
}
  claim @under_way == @sessions.size()

fn Meter.advance(edit self, now: MonotonicTime) {
  elapsed = now - @counted_until
  @current.span += elapsed
  @current.session_time += elapsed * @under_way
  @counted_until = now
}

fn Meter.start(edit self, session: SessionId, now: MonotonicTime) {
  proved require not @sessions.has(session)

  @advance(now)
  @current.starts += 1
  @under_way += 1
  @sessions = proof_only(@sessions.with_key(session))
}

fn Meter.end(edit self, session: SessionId, now: MonotonicTime) {
  proved require @sessions.has(session)

  @advance(now)
  @current.ends = @current.ends.checked_add(1) else too_many_ends()
  @under_way -= 1
  @sessions = proof_only(@sessions.without(session))
}

pub fn too_many_ends() -> never { panic("2^63 sessions ended in one period") }

// The two lengths stand in when the window, or its recent part, has no session to time.
fn Meter.close_period(
  edit self,
  now: MonotonicTime,
  borrowed_length: Duration,
  borrowed_recent_length: Duration,
) {
  claim @has_session_in(periods_per_window) or @estimate.mean_length == borrowed_length
  claim @has_session_in(recent_periods) or @recent.mean_length == borrowed_recent_length

  @advance(now)
  @closed.push_back(replace(edit @current, Tally {}))
  if @closed.size > periods_per_window { _ = @closed.pop_front() }

  @estimate = @estimate_over(periods_per_window, borrowed_length)
  @recent = @estimate_over(recent_periods, borrowed_recent_length)
}

// Covers the latest `periods`, or as many as have closed.
fn Meter.estimate_over(self, periods: Size, borrowed_length: Duration) -> Estimate {
  claim @has_session_in(periods) or result.mean_length == borrowed_length

  var total = Tally {}
  for position in max(@closed.size - periods, 0)..@closed.size {
    // With no session in these periods, the total has none to time, and so the length is borrowed.
    invariant @has_session_in(periods)
      or (total.starts == 0 and total.ends == 0 and total.session_time == 0s)

    period = @closed[position]
    total.span += period.span
    total.arrivals += period.arrivals
    total.starts += period.starts
    total.ends += period.ends
    total.session_time += period.session_time
  }

  if total.span == 0s { return Estimate { mean_length: borrowed_length } }
  Estimate {
    arrivals_per_second: F64(total.arrivals) / total.span.float_seconds(),
    mean_length: total.mean_length() else borrowed_length,
  }
}

// A session counts for the link between its two cities, even if it took a detour. Where a method
// takes an optional link, none stands for two cities that have no link between them.
pub type Traffic {
  links: Table<LinkId, Meter>,
  whole_backbone: Meter,
  own_links: Table<SessionId, LinkId?> = Table(),
}
  // Each meter counts exactly the sessions under way between its cities.
  claim every session: SessionId { @whole_backbone.sessions.has(session) == @is_timing(session) }
  claim every id: LinkId, session: SessionId {
    (@links.get(id) is some(meter) and meter.sessions.has(session))
      == (@own_links.get(session) is some(link) and link == id)
  }

  claim every method except [start, end] {
    every session: SessionId { @is_timing(session) == (old self).is_timing(session) }
  }

pub spec fn Traffic.is_timing(self, session: SessionId) -> Bool { @own_links.has(session) }

pub fn new(link_count: Size, now: MonotonicTime) -> Traffic {
  claim every session: SessionId { not result.is_timing(session) }

  var links = Table<LinkId, Meter>()
  for id in 0..link_count { links.put(id, Meter { counted_until: now }) }

  Traffic { links, whole_backbone: Meter { counted_until: now } }
}

pub fn Traffic.visit_tables(edit self, edit visitor: Visitor) {
  @links.visit(edit visitor)
  @own_links.visit(edit visitor)
}

// Sessions that are already under way between its cities go on counting for no link.
pub fn Traffic.add_link(edit self, link: LinkId, now: MonotonicTime) {
  require not @links.has(link)

  @links.put(link, Meter { counted_until: now })
}

// Call this whether or not the pair is then carried.
pub fn Traffic.arrive(edit self, link: LinkId) { @links.at_to_edit(link).current.arrivals += 1 }

pub fn Traffic.start(edit self, session: SessionId, link: LinkId?, now: MonotonicTime) {
  proved require not @is_timing(session)
  claim every other: SessionId {
    @is_timing(other) == (other == session or (old self).is_timing(other))
  }

  @own_links.put(session, link)
  @whole_backbone.start(session, now)
  if link is some(id) { @links.at_to_edit(id).start(session, now) }
}

pub fn Traffic.end(edit self, session: SessionId, now: MonotonicTime) {
  proved require @is_timing(session)
  claim every other: SessionId {
    @is_timing(other) == (other != session and (old self).is_timing(other))
  }

  link = @own_links.at(session)
  @own_links.remove(session)
  @whole_backbone.end(session, now)
  if link is some(id) { @links.at_to_edit(id).end(session, now) }
}

// Whether no link's mean length is over `limit`, for either load, unless it's of its own sessions.
pub spec fn Traffic.borrows_at_most(self, limit: Duration) -> Bool {
  every id: LinkId {
    if @links.get(id) is some(meter) { meter.borrows_at_most(limit) }
  }
}

spec fn Meter.borrows_at_most(self, limit: Duration) -> Bool {
  (@has_session_in(periods_per_window) or @estimate.mean_length <= limit)
    and (@has_session_in(recent_periods) or @recent.mean_length <= limit)
}

spec fn Meter.has_session_in(self, periods: Size) -> Bool {
  any position in max(@closed.size - periods, 0)..@closed.size {
    period = @closed[position]
    period.starts != 0 or period.ends != 0 or period.session_time != 0s
  }
}

// A link that is full of other cities' detours has no sessions of its own to time, just when it
// most needs a reserve. So it borrows the whole backbone's mean length over the same periods. That
// is limited to the window, since it's all the sessions' time added up if none started or ended.
pub fn Traffic.close_period(edit self, now: MonotonicTime, window: Duration) {
  claim @borrows_at_most(window)

  @whole_backbone.close_period(now, 0s, 0s)
  borrowed_length = min(@whole_backbone.estimate.mean_length, window)
  borrowed_recent_length = min(@whole_backbone.recent.mean_length, window)
  ids = @links.keys()
  for done, id in ids {
    invariant every other: LinkId {
      if @links.get(other) is some(meter) {
        ids[done..].has(other) or meter.borrows_at_most(window)
      }
    }

    @links.at_to_edit(id).close_period(now, borrowed_length, borrowed_recent_length)

    // These two steps make the proof quicker.
    prove @links.get(id) is some(meter) and meter.borrows_at_most(window)
    prove every other: LinkId {
      if ids[done..].has(other) { other == id or ids[done + 1..].has(other) }
    }
  }
}

// How long a refused session between this link's cities is taken to last. Until a period of the
// link's has closed, that's the whole backbone's mean length, as it is for cities with no link.
// Unlike a mean length that a link borrows, that one isn't limited to the window.
pub fn Traffic.refusal_length(self, link: LinkId?) -> Duration {
  if link is some(id) and not @links.at(id).closed.is_empty() { return @estimate(id).mean_length }
  @whole_backbone.estimate.mean_length
}

// Over the whole window, as of the last period that was closed.
pub fn Traffic.estimate(self, link: LinkId) -> Estimate { @links.at(link).estimate }

// The same, over only the latest few periods.
pub fn Traffic.recent(self, link: LinkId) -> Estimate { @links.at(link).recent }

// What the link's reserve and prices follow. The recent load is quick to show a surge, and the
// window's outlasts a lull.
pub fn Traffic.larger_load(self, link: LinkId) -> F64 {
  max(@estimate(link).load(), @recent(link).load())
}
