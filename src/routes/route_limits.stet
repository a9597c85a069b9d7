// The limits that routes in several files share.
import server/http

// For a route that reads, saves or removes a whole batch's rows.
pub const whole_batch = http.Options { cpu: 5s }
