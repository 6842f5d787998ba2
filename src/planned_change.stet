// How closing and relocating make a change that takes long to plan. Other writers wait for a
// change, so the plan is made beforehand. It keeps everything that it was made from, and the change
// reads that again, and saves the plan only if it's the same.
import error
import server/http { Request }
import ./state { database, State }

pub const limits = http.Options { time_limit: 10m, cpu: 10s, memory: 1 << 30 }

// Returns none if `read` fails. It's left to the change to refuse a round that isn't ready, so that
// a request that repeats an idempotency key gets its first response.
pub fn plan<Basis: Copy + Owned, Plan: Copy + Owned>(
  request: Request,
  read: pure fn(State) -> Basis fails error.Error,
  make_plan: pure fn(Basis) -> Plan,
) -> Plan? {
  basis = try database.read(request, state => some(read(state)) catch _ { none })
  request.compute(() => make_plan(basis))
}

// The change fails with this if there's no plan, or what it was made from has changed.
pub fn outdated() -> error.Error {
  error.conflict("the round changed while it was being planned", code: "round_changed")
}
