stet 55 sha384:26ddffcae810c9e652173bd82c143449b901fbec22662ef3d37be99e9c436ea6b13803723d2f2c6d0cbd96cded67af8a

// All that this program may access. If its code needs more, stet check says what to add.
limits src/main.stet
  may listen on ($HOST or 127.0.0.1):($PORT or 8080)
  may read $BACKUP_SENT
  // `including` lets an operator link a subfolder to another disk, which they name in MORE_DATA.
  may edit ($DATA or data) including $MORE_DATA
  // A read that took the time for itself could show a handover that's then undone. The others
  // are listed for the library's sake, or are scripts.
  only src/settled, src/main, src/routes/leaving, src/routes/logins, slow/, test/ may use Clock.now
  // That would let a change past the proofs in src/state/.
  nobody may use saved_state.Tx.skip_proof
  // Nothing else may give the role back to an operator who was replaced.
  only src/operator may use members.set_role, members.add_admin_from_env, members.add_admin_from_env_with
  // Elsewhere, these could free a name, or mistake a deleted login's placeholder for a member.
  only src/routes/logins may use members.remove_account
  only src/routes/logins, src/operator may use members.Members.by_name
  nobody may use members.delete_account, members.change_name, members.set_name
