// Records each refused detour, and follows what becomes of the circuits that it would have taken.
//
// A refusal marks one free circuit on each of its two links, for as long as its session would
// usually have lasted. Sessions take the unmarked circuits first. So a direct session that takes a
// marked one would have found the link full, and that is the session that the refusal protected.
// Marks are only bookkeeping, and never affect who is carried.
import shared_state { Table, Visitor }
import ./circuits { SessionId }
import ./topology { LinkId }

pub const max_kept = 100_000

// Refusals are numbered from 1.
pub type RefusalId = Int

pub type Fate =
  | unused                        // No direct session can be credited to the refusal.
  | marked(until: MonotonicTime)  // One still may be, until then.
  | protected(SessionId)

// One link of a refused detour, as it stood at the time.
pub data Leg { link: LinkId, free: Int, reserve: Size, price: F64, fate: Fate = :unused }

// A pair's run of tries stands for one session, so only one of its refusals may mark circuits.
// `marked_by` is that refusal, once there has been one.
pub type Attempt = first | redial(marked_by: RefusalId?)

pub fn Attempt.marked_by(self) -> RefusalId? {
  if self is :redial(id) { id } else { none }
}

pub data Refusal { at: MonotonicTime, cities: [Text; 3], legs: [Leg; 2], attempt: Attempt = :first }

data Mark { refusal: RefusalId, leg: Int, until: MonotonicTime }

pub type Refusals {
  pub readonly count: Size = 0,
  pub readonly protected: Size = 0,
  kept: Table<RefusalId, Refusal> = Table(),

  // Oldest first.
  marks: Table<LinkId, List<Mark>> = Table(),

  // Only the proofs need this: the leg that each session was credited to, even if it's no longer
  // kept.
  credits: ProofOnly<SpecMap<SessionId, (RefusalId, Int)>> =
    proof_only(SpecMap<SessionId, (RefusalId, Int)>()),
}
  claim every id: RefusalId {
    @kept.has(id) == (0 < id <= @count and @count - id < max_kept)
  }

  // No session is credited to two refusals, or counted twice in the total.
  claim every id: RefusalId, position: Int, session: SessionId {
    if @protects(id, position, session) { @credits.get(session) == (id, position) }
  }
  claim @protected == @credits.size()

  // Each mark stands for a different refusal's leg on that link, whose fate is still open.
  claim every link: LinkId {
    if @marks.get(link) is some(marks) {
      is_oldest_first(marks) and every mark in marks { @stands_for(mark, link) }
    }
  }

  // So a credit is never taken back, for as long as its refusal is kept.
  claim every session: SessionId {
    if @credits.get(session) is some((id, position)) {
      id <= @count and (@protects(id, position, session) or not @kept.has(id))
    }
  }

spec fn is_oldest_first(marks: [Mark]) -> Bool {
  every i in 0..marks.size {
    every j in 0..i { marks[j].refusal < marks[i].refusal }
  }
}

spec fn Refusals.stands_for(self, mark: Mark, link: LinkId) -> Bool {
  refusal = @kept.get(mark.refusal) else return mark.refusal <= @count
  refusal.legs.get(mark.leg) is some(leg) and leg.link == link and leg.fate == :marked(mark.until)
}

pub spec fn Refusals.protects(self, id: RefusalId, position: Int, session: SessionId) -> Bool {
  @kept.get(id) is some(refusal)
    and refusal.legs.get(position) is some(leg)
    and leg.fate == :protected(session)
}

pub spec fn Refusals.is_pending(
  self,
  id: RefusalId,
  position: Int,
  link: LinkId,
  now: MonotonicTime,
) -> Bool {
  @kept.get(id) is some(refusal)
    and refusal.legs.get(position) is some(leg)
    and leg.link == link
    and leg.fate is :marked(until)
    and now < until
}

pub spec fn Refusals.has_credited(self, session: SessionId) -> Bool { @credits.has(session) }

pub fn new() -> Refusals {
  claim every link: LinkId { result.mark_count(link) == 0 }
  claim every session: SessionId { not result.has_credited(session) }

  Refusals {}
}

pub fn Refusals.visit_tables(edit self, edit visitor: Visitor) {
  @kept.visit(edit visitor)
  @marks.visit(edit visitor)
}

// `length` is how long the refused session would usually have lasted.
pub fn Refusals.record(edit self, take refusal: Refusal, length: Duration) -> RefusalId {
  proved require refusal.legs[0].link != refusal.legs[1].link
  proved require every leg in refusal.legs { leg.fate is :unused }
  claim result == @count and @count == old @count + 1
  claim every session: SessionId { @has_credited(session) == (old self).has_credited(session) }
  claim every link: LinkId {
    @mark_count(link) <= (old self).mark_count(link)
      or any leg in refusal.legs { leg.link == link and @mark_count(link) <= leg.free }
  }

  for leg in refusal.legs { @expire_marks(leg.link, refusal.at) }

  // Had the earlier refusals been granted, this pair might have been talking already, or its detour
  // might not have fitted at all.
  may_protect = refusal.attempt.marked_by() is none
    and refusal.legs.all(leg => @mark_count(leg.link) < leg.free)
  until = refusal.at + length

  @count += 1
  @kept.put(@count, refusal)
  @kept.remove(@count - max_kept)
  if may_protect {
    @mark_latest(0, until)
    @mark_latest(1, until)
  }

  @count
}

// Marks a circuit for one leg of the latest refusal.
fn Refusals.mark_latest(edit self, position: Int, until: MonotonicTime) {
  proved require @kept.get(@count) is some(latest)
    and latest.legs[0].link != latest.legs[1].link
    and latest.legs.get(position) is some(leg)
    and leg.fate is :unused

  edit leg = @kept.at_to_edit(@count).legs[position]
  leg.fate = :marked(until)
  @marks.get_or_insert(leg.link, []).push(Mark { refusal: @count, leg: position, until })
}

// Call this whenever a session takes a circuit, with the number that are left free. `fate` is for
// the refusal that had marked it, if any had.
pub fn Refusals.circuit_taken(edit self, link: LinkId, free: Int, fate: Fate, now: MonotonicTime) {
  proved require if fate is :protected(session) { not @has_credited(session) }
  claim every session: SessionId {
    if @has_credited(session) {
      (old self).has_credited(session) or fate == :protected(session)
    }
  }

  // A session is only credited to a refusal that wanted this link, and would still have been on it.
  claim every id: RefusalId, position: Int, session: SessionId {
    if @protects(id, position, session) and not (old self).protects(id, position, session) {
      fate == :protected(session) and (old self).is_pending(id, position, link, now)
    }
  }

  claim if (old self).mark_count(link) <= free + 1 { @mark_count(link) <= free }
  claim every other: LinkId { @mark_count(other) <= (old self).mark_count(other) }

  @expire_marks(link, now)
  if @mark_count(link) <= free { return }

  mark = @marks.at_to_edit(link).remove(0)
  if fate is :protected(session) {
    @protected += 1
    @credits = proof_only(@credits.with_entry(session, (mark.refusal, mark.leg)))
  }

  if edit @kept.get_to_edit(mark.refusal) is some(refusal) { refusal.legs[mark.leg].fate = fate }
}

// Takes back this refusal's mark on the link, if it has one there.
pub fn Refusals.unmark(edit self, id: RefusalId, link: LinkId) {
  claim @count == old @count
  claim every session: SessionId { @has_credited(session) == (old self).has_credited(session) }
  claim every other: LinkId { @mark_count(other) <= (old self).mark_count(other) }

  edit marks = @marks.get_to_edit(link) else return
  position = marks.find_where(mark => mark.refusal == id) else return
  leg = marks.remove(position).leg
  if edit @kept.get_to_edit(id) is some(refusal) { refusal.legs[leg].fate = :unused }
}

// Call this after a resize or a reroute, with the number of circuits that the link has left free.
// The oldest marks beyond that are taken back.
pub fn Refusals.limit_marks(edit self, link: LinkId, free: Size, now: MonotonicTime) {
  claim @mark_count(link) <= free
  claim every other: LinkId {
    other == link or @mark_count(other) == (old self).mark_count(other)
  }

  claim @count == old @count
  claim every session: SessionId { @has_credited(session) == (old self).has_credited(session) }

  @expire_marks(link, now)
  edit marks = @marks.get_to_edit(link) else return
  excess = marks.size - free
  if excess <= 0 { return }

  for mark in marks[..excess] {
    if edit @kept.get_to_edit(mark.refusal) is some(refusal) {
      refusal.legs[mark.leg].fate = :unused
    }
  }

  marks.remove_range(0, excess)
}

fn Refusals.expire_marks(edit self, link: LinkId, now: MonotonicTime) {
  if edit @marks.get_to_edit(link) is some(marks) { marks.retain(mark => now < mark.until) }
}

pub fn Refusals.mark_count(self, link: LinkId) -> Size { @marks.get(link)?.size else 0 }

pub fn Refusals.oldest_kept(self) -> RefusalId { max(@count - max_kept, 0) + 1 }

pub fn Refusals.get(self, id: RefusalId) -> read Refusal { @kept.at(id) }
