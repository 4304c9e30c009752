stet 55 sha384:26ddffcae810c9e652173bd82c143449b901fbec22662ef3d37be99e9c436ea6b13803723d2f2c6d0cbd96cded67af8a

// All that this program may access. If its code needs more, stet check says what to add.
limits src/main.stet
  may listen on $--listen
  may read $BACKUP_SENT
  may edit $DATA, data

  // A remark's words go only to a taster's feed, and so never into a reply to a host.
  only src/feed may use src/state.State.text_of

  // No command of a taster's can reveal a tasting, delete it, hand out a key or set the form.
  only src/host may use src/state.State.reveal_coffees, src/state.State.remove_tasting
  only src/host may use src/state.State.seat, src/state.State.set_form
  only src/host may use src/state.State.replace_key
