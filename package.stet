stet 55 sha384:26ddffcae810c9e652173bd82c143449b901fbec22662ef3d37be99e9c436ea6b13803723d2f2c6d0cbd96cded67af8a

// All that this program may access.
limits src/main.stet
  may listen on ($HOST or 127.0.0.1):($PORT or 8080)
  may connect to $DATABASE_URL

  // One file says which rows a statement can reach. Plain SQL can reach any.
  only src/access may use server/tables
  only src/access may use http.any_owner
  only src/run_store may use src/access.own_group, src/access.visible_group
  only src/determination_store may use src/access.writable_determinations, src/access.writable_members
  only src/determination_store may use src/access.lock_determination, src/access.writable_determination_sign_offs

  // Nothing done to a determination changes a run.
  only src/run_routes may use src/run_store.create, src/run_store.update
  nobody may use db.unchecked
