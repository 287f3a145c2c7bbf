// How much time and memory a request may take.
import server/http

// By the clock, including any wait for other writes. README.md promises it.
pub const time_limit = 60s

// For a route that may go through a week of the largest samples, in a full trial. That's the most
// CPU time that a route can be given.
pub const heavy = http.Options { cpu: 60s, memory: 1 << 30 }
