// Limits for a write whose one change covers all of a shop's sheets, or all of a mast's passes. Its
// caller can't ask for less.
import system
import server/http

// A request gets 40 times its `cpu` in all, whatever its `time_limit`, and 60 s is the most that
// `cpu` can be. A change shares its core as it runs, so gateways are still answered.
pub const limits = http.Options { time_limit: 1h, cpu: 60s, memory: system.no_limit }
