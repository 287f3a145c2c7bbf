// The store makes changes in the order that they come, and an owner's may take seconds to choose a
// throttle. So owners wait in a line of their own, and the team's writes go straight to the store.
import error
import server/http { Request, Response, SignedIn }
import server/saved_state
import server/slots
import ./limits
import ../state { database, State }

// The most owners' changes that the team can find ahead of it. With two, one is worked out while
// the other is saved.
const max_in_store = 2

// This leaves half of a request's time for its change.
const max_wait = limits.time_limit / 2

// A route that calls `write` needs these. Its own `time_limit` makes a request a "long call", so it
// waits without one of the slots that the team's requests and browsers' checks need.
pub const options = http.Options { ..limits.heavy, time_limit: limits.time_limit }

// Use this in place of `database.write` for any change of an owner's. Even quick ones would fill
// the team's slots while they waited behind a slow one.
pub fn write(
  request: Request,
  caller: SignedIn<Text>,
  change: saved_state.Edit<State, Response>,
) -> Response {
  // Logins are long calls too, and each takes memory, so the line may have a quarter of those.
  capacity = http.capacity() else panic("a route runs in a server")
  line = slots.Limit { name: "owners' line", max_per_key: capacity.max_long_running / 4 }
  slots.try_run(line, "", () => {
    slots.run_when_free(
      "owners' turn",
      () => max_in_store,
      max_wait,
      () => database.write(request, caller, change),
    ) else fail error.unavailable("an owner's turn didn't come in time")
  }) else fail error.new(429, "too many owners are waiting", code: "too_many")
}
