stet 55 sha384:26ddffcae810c9e652173bd82c143449b901fbec22662ef3d37be99e9c436ea6b13803723d2f2c6d0cbd96cded67af8a

// All that this program may access. If its code needs more, stet check says what to add.
limits src/main.stet
  may listen on ($HOST or 127.0.0.1):($PORT or 8080)
  may connect to $DATABASE_URL

  // One module says which rows a statement can reach. Plain SQL can reach any (stet doc POSTGRES).
  only src/access may use server/tables
  only src/tree_store may use src/access.drills_for_tree, src/access.entries_for_tree, src/access.households_for_tree, src/access.reports_for_tree
  nobody may use db.unchecked

  // Every other write may change a tree, so it has to wait for its turn (src/tree_routes.stet).
  only src/accounts, src/blocks may use verbs.Verbs.change
