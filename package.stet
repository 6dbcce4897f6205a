stet 55 sha384:26ddffcae810c9e652173bd82c143449b901fbec22662ef3d37be99e9c436ea6b13803723d2f2c6d0cbd96cded67af8a

// All that this program may access. If its code needs more, stet check says what to add.
limits src/main.stet
  may listen on ($HOST or 127.0.0.1):($PORT or 8080)
  may read $BACKUP_SENT
  // `including` lets an operator link a subfolder to another disk, which they name in MORE_DATA.
  may edit ($DATA or data) including $MORE_DATA
  nobody may use saved_state.Tx.skip_proof
  // Otherwise only a scan says that someone has been in the country.
  only src/group may use src/journey.Journey.record_exit
  only src/upgrade may use src/group.Group.record_exits
  // It's for a party's or an area's id in a message. Names and papers have to stay out of the log.
  only src/desk may use error.any_text
