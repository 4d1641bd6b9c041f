// An upload, a wanted list, a hint or a review may have to go through a whole deal, which takes far
// more than a request's usual limits allow.
import server/http

pub const limits = http.Options { memory: 2 << 30, cpu: 30s, time_limit: 5m }

// Uploads and wanted lists take turns. One that has waited this long for its turn is told `busy`.
pub const max_wait = 2m
