// What the sheets of runs and of determinations share.
import time { Date }
import server/http

// These are days in UTC.
pub data Period is http.Query { from: Date? = none, through: Date? = none }
