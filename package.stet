stet 55 sha384:26ddffcae810c9e652173bd82c143449b901fbec22662ef3d37be99e9c436ea6b13803723d2f2c6d0cbd96cded67af8a

limits src/main.stet
  may listen on 127.0.0.1:$--console, $--probes
  may edit $--data, data
  may read $BACKUP_SENT
  nobody may use saved_state.Tx.skip_proof
