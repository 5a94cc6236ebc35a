stet 55 sha384:26ddffcae810c9e652173bd82c143449b901fbec22662ef3d37be99e9c436ea6b13803723d2f2c6d0cbd96cded67af8a

limits src/main.stet
  may listen on $--staff, $--meters
  may read $BACKUP_SENT
  may edit $--data, data
  only src/client may use settings.Secret.expose
  only src/staff may use saved_state.Database.read, saved_state.Database.state
  only src/staff may use src/state.State.history, src/state.State.decide
  nobody may use saved_state.Tx.skip_proof

limits src/meter/main.stet
  may connect to $--to
