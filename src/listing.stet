// What the lists of runs and of determinations share.
import server/http

pub data Filter is http.Query { analyst_id: Int? = none, signed_off: Bool? = none }
