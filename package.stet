stet 55 sha384:26ddffcae810c9e652173bd82c143449b901fbec22662ef3d37be99e9c436ea6b13803723d2f2c6d0cbd96cded67af8a

// All that this program may access. If its code needs more, stet check says what to add.
limits src/main.stet
  may listen on ($HOST or 127.0.0.1):($PORT or 8080)
  may read $BACKUP_SENT
  // `including` lets an operator link a subfolder to another disk, which they name in MORE_DATA.
  may edit ($DATA or data) including $MORE_DATA
  // Every change is covered by the proofs of `State.rules`.
  nobody may use saved_state.Tx.skip_proof
  // Only the server's start may renumber pieces. No route can.
  only src/main may use src/state.number_old_pieces
  // The routes in every other module have to ask for a role.
  only src/accounts may use http.Anyone.admit
  only src/accounts, src/people may use http.SignedIn.admit
  nobody may use http.IfSignedIn.admit, http.Visitor.admit, http.MaybeStaff.admit
  // The rules trust a caller's role, so only the master may give one or take it away.
  only src/people may use members.set_role
  nobody may use members.allowed_by_app
  only src/main may use members.add_admin_from_env, members.add_admin_from_env_with
  // The rules see only roles, so a master mustn't be lost in another way.
  nobody may use members.disable, members.remove_account, members.delete_account
  // Only a master sets someone else's password, and no token outlives a password.
  only src/people may use members.set_password
  nobody may use members.keep_session_after_new_password
