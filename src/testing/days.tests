// Dates and time in a scene.
import time { Date }
import server/scenarios { kill, wait }

// Scenes begin on Monday, March 1.
pub fn march(day: Int) -> Date { Date.of(2027, 3, day) else panic("March has no such day") }

// The server is down meanwhile, which makes the wait quick and tests a restart too.
pub fn pass_days(count: Int) { pass_time(24h * count) }

pub fn pass_time(duration: Duration) {
  kill()
  wait(duration)
  scenarios.start([])
}
