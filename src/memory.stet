// Anyone can enter a contest that's open to all, so those entries only get the first half of
// memory.
import error
import serving
import server/http { Response, SignedIn }
import server/rate
import server/rules
import server/slots

// A change can't measure memory, so that's done just before it. Only this many newcomers' entries
// are saved at once, and room is left for them all, so a crowd can't get past on one measurement.
const max_saving = 16
const pages_per_entry = 34  // A page is 4 KB, and the largest entry takes up to 135 KB.

fn is_short() -> Bool { serving.lasts_past(50, max_saving * pages_per_entry) }

// Tells `save` whether memory is too short for this entry, which it only can be for a newcomer's.
pub inline fn measure_for(
  is_newcomer: Bool,
  save: fn(Bool) -> Response fails error.Error,
) -> Response {
  if not is_newcomer { return save(false) }
  slots.run_when_free("newcomers", () => max_saving, 20s, () => save(is_short()))
    else fail error.with_retry_after(error.unavailable(code: "busy"), 5s)
}

// Replacing an entry adds no row, but its idempotency key is kept for a day. So once memory is
// short, a team's keys only get about as much of it as its tokens may.
const keys_when_short = rate.Rate { name: "keys_when_short", n: 10, per: 24h }

pub fn rationing_keys(caller: SignedIn<Text>) -> rules.Actor<Text> {
  may_keep_key = not is_short() or rate.spend(keys_when_short, caller.id, 1)
  if may_keep_key { rules.caller(caller) } else { rules.caller(caller).ignore_idempotency_key() }
}
