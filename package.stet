stet 55 sha384:26ddffcae810c9e652173bd82c143449b901fbec22662ef3d37be99e9c436ea6b13803723d2f2c6d0cbd96cded67af8a

// All that this program may access. If its code needs more, stet check says what to add.
limits src/main.stet
  may listen on ($HOST or 127.0.0.1):($PORT or 8080)
  may read $BACKUP_SENT
  // `including` lets an operator link a subfolder to another disk, which they name in MORE_DATA.
  may edit ($DATA or data) including $MORE_DATA
  nobody may use saved_state.Tx.skip_proof
  // Another source of random numbers could make the noise predictable.
  nobody may use Random.implement
  // Whether these fail depends on the records, even on a copy, so they're for the officer's routes.
  only src/subscriber_routes may use src/state.State.add_subscriber
  only src/subscriber_routes may use src/state.State.remove_subscriber
  only src/category_routes may use src/state.State.define_categories
  // This permission can remove an officer, which only a start may do.
  only src/officer may use members.allowed_by_app
  only src/main may use src/officer.stet
