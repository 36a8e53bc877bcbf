import random

fn at(time: Duration) -> MonotonicTime { Clock.monotonic() + time }

// Refuses a ten-second detour over links 0 and 1, which have these numbers of free circuits.
fn Refusals.refuse(edit self, free: [Int; 2], time: Duration) {
  first = Leg { link: 0, free: free[0], reserve: 3, price: 0.6 }
  legs = [first, Leg { ..first, link: 1, free: free[1] }]
  _ = @record(Refusal { at: at(time), cities: ["A", "B", "C"], legs }, 10s)
}

fn Refusals.fates(self, id: RefusalId) -> [Fate; 2] {
  [first, second] = @get(id).legs
  [first.fate, second.fate]
}

test "a refusal protects the direct session that needed its circuit, on each link" {
  var log = new()
  log.refuse([2, 1], 0s)
  log.circuit_taken(0, 1, :protected(7), at(1s))  // This one would have fitted anyway.
  expect log.fates(1) == [:marked(at(10s)), :marked(at(10s))]

  log.circuit_taken(0, 0, :protected(8), at(2s))
  log.circuit_taken(1, 0, :protected(9), at(3s))
  log.circuit_taken(0, 0, :protected(10), at(4s))  // This one follows 8, which was counted.
  expect log.fates(1) == [:protected(8), :protected(9)]
  expect log.protected == 2
}

test "a refusal protects nobody once its session would have ended" {
  var log = new()
  log.refuse([1, 1], 0s)
  log.circuit_taken(0, 0, :protected(7), at(10s))
  expect log.protected == 0
}

test "a circuit that goes to another detour protects nobody" {
  var log = new()
  log.refuse([1, 1], 0s)
  log.circuit_taken(0, 0, :unused, at(1s))
  log.circuit_taken(0, 0, :protected(7), at(2s))
  expect log.fates(1)[0] == :unused and log.protected == 0
}

test "refusals can't share a circuit, and the oldest is credited first" {
  var log = new()
  for second in 0..3 { log.refuse([2, 5], second * 1s) }
  log.circuit_taken(0, 1, :protected(7), at(3s))
  log.circuit_taken(0, 0, :protected(8), at(4s))
  expect log.fates(1)[0] == :protected(7) and log.fates(2)[0] == :protected(8)
  expect log.fates(3) == [:unused, :unused]
}

test "a link that shrinks takes back its oldest pending marks, and no other link's" {
  var log = new()
  for second in [0, 8, 9] { log.refuse([3, 3], second * 1s) }
  log.limit_marks(0, 1, at(11s))  // The first has expired, so only the second is one too many.
  expect log.fates(2) == [:unused, :marked(at(18s))]
  expect log.fates(3) == [:marked(at(19s)), :marked(at(19s))]

  log.circuit_taken(0, 0, :protected(7), at(12s))
  expect log.fates(3)[0] == :protected(7) and log.protected == 1
}

test "a refusal that is no longer kept still counts in the totals" {
  var log = new()
  for _ in 0..100_001 { log.refuse([1, 1], 0s) }
  log.circuit_taken(0, 0, :protected(7), at(1s))
  expect log.count == 100_001 and log.protected == 1
  expect log.oldest_kept() == 2 and log.kept.size() == 100_000
}

// The model pretends that each refused detour was granted if it would have fitted, as a phantom
// session. A real session that finds its link full of sessions and phantoms ousts the oldest
// phantom, and so does a link that shrinks until they no longer all fit.
type ModelLink = Int where 0 <= it < 3
type Circuits = Int where 0 <= it <= 7
type Seconds = Int where 0 <= it <= 6

type Event =
  | refuse(ModelLink, Seconds)
  | direct(ModelLink)
  | detour(ModelLink)
  | free(ModelLink)
  | resize(ModelLink, Circuits)
  | tick

data Phantom { refusal: Int, link: Int, until: Duration }

// Returns how many sessions were credited.
fn check_credits(events: [Event]) -> Int {
  var log = new(), busy = [0; 3], targets = [4; 3], time = 0s, refused = 0
  var phantoms = List<Phantom>(), expected = Map<(Int, Int), SessionId>()
  for session, event in events {
    phantoms.retain(phantom => phantom.until > time)
    room = List.filled_by(
      3,
      link => targets[link] - busy[link] - phantoms.count(each_one => each_one.link == link),
    )
    match event {
      :refuse(first, seconds) => {
        links = [Int(first), (first + 1) % 3]
        if links.any(link => busy[link] >= targets[link]) { continue }
        legs =
          links.map(link => Leg { link, free: targets[link] - busy[link], reserve: 4, price: 0.6 })
        refusal = Refusal { at: at(time), cities: ["A", "B", "C"], legs: [legs[0], legs[1]] }
        refused += 1
        expect log.record(refusal, seconds * 1s) == refused
        if links.any(link => room[link] == 0) { continue }
        for link in links {
          phantoms.push(Phantom { refusal: refused, link, until: time + seconds * 1s })
        }
      }
      :direct(link) | :detour(link) => {
        if busy[link] >= targets[link] { continue }
        busy[link] += 1
        fate: Fate = if event is :direct(_) { :protected(session) } else { :unused }
        log.circuit_taken(link, targets[link] - busy[link], fate, at(time))
        if room[link] == 0
            and phantoms.find_where(phantom => phantom.link == link) is some(oldest) {
          ousted = phantoms.remove(oldest)
          if event is :direct(_) { expected[(ousted.refusal, link)] = session }
        }
      }
      :free(link) => if busy[link] > 0 { busy[link] -= 1 }
      :resize(link, target) => {
        targets[link] = target
        log.limit_marks(link, max(target - busy[link], 0), at(time))
        while busy[link] + phantoms.count(phantom => phantom.link == link) > target
            and phantoms.find_where(phantom => phantom.link == link) is some(oldest) {
          ousted = phantoms.remove(oldest)
          expect log.get(ousted.refusal).legs.any(leg => leg.link == link and leg.fate is :unused)
        }
      }
      :tick => time += 1s
    }
  }

  var credits = Map<(Int, Int), SessionId>()
  for id in 1..=refused {
    for leg in log.get(id).legs {
      if leg.fate is :protected(session) { credits[(id, leg.link)] = session }
    }
  }

  expect credits == expected and log.protected == expected.size
  expected.size
}

test "credits agree with a model that grants each refused detour" (events: List<Event>) {
  _ = check_credits(events)
}

test "credits agree with that model through a long history" {
  var rng = random.new(each(1..=3)), events = List<Event>()
  has_resizes = each(false, true)
  for _ in 0..3000 {
    link = ModelLink.of(rng.below(3)) else panic("there are three links")
    if has_resizes and rng.below(10) == 0 {
      events.push(:resize(link, Circuits.of(2 + rng.below(6)) else panic("it's at most seven")))
    }

    events.push(match rng.below(10) {
      0..=2 => :refuse(link, Seconds.of(rng.below(7)) else panic("it's at most six"))
      3 | 4 => :direct(link)
      5 => :detour(link)
      6..=8 => :free(link)
      else => :tick
    })
  }

  expect check_credits(events) > 100
}
