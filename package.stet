stet 55 sha384:26ddffcae810c9e652173bd82c143449b901fbec22662ef3d37be99e9c436ea6b13803723d2f2c6d0cbd96cded67af8a

// All that this program may access.
limits src/main.stet
  may listen on ($HOST or 127.0.0.1):($PORT or 8080)
  may connect to $DATABASE_URL

  // One file says which rows a statement can reach.
  only src/access may use server/tables

  // Only the upkeep of outlooks, and a client's wanted list, may see them without a player's having
  // earned a hint. Only that list may read several players' attempts.
  only src/outlooks may use src/access.writable_outlooks
  only src/wanted may use src/access.outlooks_for_wanted_list, src/access.ended_attempts
  nobody may use db.unchecked
