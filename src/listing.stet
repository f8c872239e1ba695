// What the lists of runs and of determinations share.
import sql { Row }
import server/db { Page }
import server/http
import server/owned
import ./query

pub data Filter is http.Query { analyst_id: Int? = none, signed_off: Bool? = none }

// A Summary has to have an `id`, and each of the filter's columns.
pub fn page<Summary: Row + sql.Named + Owned>(
  request: http.Request,
  filter: Filter,
  paging: owned.Wanted<100>,
  take all: sql.Rows<Summary>,
) -> Page<Summary> {
  query.check_names_of_both<Filter, owned.Wanted<100>>(request)
  var rows = all
  if filter.analyst_id is some(id) { rows = rows.where("analyst_id = {id}") }
  if filter.signed_off is some(wanted) { rows = rows.where("signed_off = {wanted}") }
  db.page<Summary>(rows, "id", paging.page())
}
