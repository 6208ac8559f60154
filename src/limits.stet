// The limits on a request that several modules share. A route that needs others sets them where
// it's added.
import server/http

// The largest body, for a route that sets no other. A preview is one of those.
pub const max_body = 65_536

// The largest change that a preview takes still has room for a revision and a fingerprint.
pub const max_guarded_change = max_body + 256

// For an edit of one word or recording. A request that has a time limit of its own doesn't take one
// of the slots that reads need.
pub const one_edit = http.Options { time_limit: 30s }

// For a route that goes through all of a dialect's words.
pub const whole_dialect = http.Options { time_limit: 10m, cpu: 60s, memory: 2 << 30 }
