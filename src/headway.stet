// Follows one flight behind another, to find whether it ever comes too near.
import ./course { ticks_to_hit, ticks_to_pass }
import ./flight { Flight, Leg }
import ./motion { never_reached }

// A tick of a flight, the leg that it's on, and a leg of what it last followed that had begun by
// then.
pub data Point { tick: i32, leg: Int, leg_ahead: Int = 0 }

pub inline fn Point.front_of(self, own: Flight) -> Int {
  own.legs[@leg].course().position_at(@tick)
}

// What's ahead of a flight. Its own ticks are `lag` more than the follower's. After the follower's
// tick `known_until`, its legs just stay where they've got to.
pub data Ahead { legs: [Leg], lag: i32, length: Int, known_until: Int }

pub inline fn Ahead.flying(other: read Flight, lag: Int, length: Int) -> Ahead {
  Ahead { legs: other.legs, lag: i32(lag), length, known_until: other.last_tick() - lag }
}

pub type Verdict =
  | clear        // what's ahead has stopped or turned off
  | at_limit     // the flight passes its limit in the next tick
  | interrupted  // it has to land

// Moves `point` on for as long as nothing ahead can touch or brake the flight. That ends once the
// tail ahead is at `fork`, or it's the tick `clear_at`, or the flight is about to pass `limit`.
pub inline fn follow(
  own: Flight,
  edit point: Point,
  ahead: Ahead,
  limit: Int = never_reached,
  fork: Int = never_reached,
  clear_at: Int = never_reached,
) -> Verdict {
  var tick = point.tick, mine = point.leg, theirs = ahead.leg_at(point.tick, 0)
  tail_at_first = ahead.legs[theirs].course().position_at(tick + ahead.lag) - ahead.length
  point.leg_ahead = theirs
  if tail_at_first >= fork { return :clear }

  // Nothing can happen to it on a leg that ends short of where that tail is now.
  safe_to = min(tail_at_first, limit)
  while mine + 1 < own.leg_count
      and max(own.legs[mine + 1].position, own.legs[mine].needs_clear()) <= safe_to {
    mine += 1
  }

  tick = max(tick, own.legs[mine].at)
  theirs = ahead.leg_at(tick, theirs)
  leader = ahead.legs[theirs].course().from(tick + ahead.lag)

  // From here on only the differences between the two are followed.
  follower = own.legs[mine].course().from(tick)
  var gap = leader.position - ahead.length - follower.position
  var relative_speed = i32(follower.speed - leader.speed)
  var verdict: Verdict = :interrupted
  loop {
    (leg, other) = (own.legs[mine], ahead.legs[theirs])

    // One leg or the other has just begun, so this is where the tail is.
    tail = max(leg.position + gap, other.position - ahead.length)
    if (tail >= fork) | (tick >= clear_at) {
      verdict = :clear
      break
    }

    if (gap < 0)
        | ((tick == leg.at) & (tail + ahead.length <= leg.needs_clear()))
        | (mine == own.leg_count) {
      tick -= 1
      break
    }

    (own_end, their_end) = (own.legs[mine + 1].at, ahead.legs[theirs + 1].at - ahead.lag)
    var end = min(own_end, their_end)
    if own.legs[mine + 1].position > limit and leg.course().position_at(end) > limit {
      end = i32(
        leg.at + ticks_to_pass(limit - leg.position, leg.speed, leg.acceleration, end - leg.at) - 1
      )
      verdict = :at_limit
    }

    relative_acceleration = leg.acceleration - other.acceleration
    if ticks_to_hit(gap, relative_speed, relative_acceleration, end - tick) is some(hit) {
      tick = i32(tick + hit - 1)
      verdict = :interrupted
      break
    }

    gap -= motion.travel(relative_speed, relative_acceleration, end - tick)
    relative_speed = i32(Int(relative_speed) + Int(relative_acceleration) * (end - tick))
    tick = end
    if verdict == :at_limit {
      if leg.course().position_at(tick) + gap >= fork { verdict = :clear }
      break
    }

    mine += Int(own_end == tick)
    theirs += Int(their_end == tick)

    // Only the end of a flight is sudden.
    if ahead.legs[theirs].speed == 0 {
      now = leg.course().from(tick)
      gap = ahead.legs[theirs].position - ahead.length - now.position
      relative_speed = i32(now.speed)
    }
  }

  point = Point { tick, leg: mine, leg_ahead: theirs }
  verdict
}

// The leg that it's on in one of the follower's ticks, which is no earlier than the leg `from`.
inline fn Ahead.leg_at(self, tick: Int, from: Int) -> Int {
  var leg = from
  while @legs[leg + 1].at <= tick + @lag { leg += 1 }
  leg
}

pub inline fn Ahead.tail_at(self, tick: Int, from_leg: Int) -> Int {
  require @legs[from_leg].at <= tick + @lag

  @legs[@leg_at(tick, from_leg)].course().position_at(tick + @lag) - @length
}
