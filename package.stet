stet 55 sha384:26ddffcae810c9e652173bd82c143449b901fbec22662ef3d37be99e9c436ea6b13803723d2f2c6d0cbd96cded67af8a

// All that this program may access. If its code needs more, stet check says what to add.
limits src/main.stet
  may listen on ($HOST or 127.0.0.1):($PORT or 8080)
  may read $BACKUP_SENT
  // `including` lets an operator link a subfolder to another disk, which they name in MORE_DATA.
  may edit ($DATA or data) including $MORE_DATA
  // The data folder has the true counts, unencrypted.
  only src/main may use files
  // Every change is held to the proofs of State.rules.
  nobody may use saved_state.Tx.skip_proof
  // So every read that's shown checks that its caller hasn't been logged out meanwhile.
  only src/reading may use saved_state.Database.read, saved_state.Database.state
  // These tell whether a team has entered, which is that team's secret.
  only src/sealing may use src/state.State.has_entered, src/state.State.seal, src/state.State.is_overfull
  // An organizer is an account that the settings created, and a team keeps its name.
  only src/accounts, src/main may use server/members except members.Members.get, members.Members.any_by_name, members.Members.list_sessions
  only src/main may use members.add_admin_from_env, members.add_admin_from_env_with
  only src/main may use members.disable, members.allowed_by_app
  nobody may use members.set_role, members.set_name, members.remove_account
  // Other calls rename an account too, or hand it to someone else, so this lists those that are safe.
  nobody may use server/members except members.Members.get, members.Members.any_by_name, members.Members.list_sessions, members.identify_caller, members.sign_up_by_name, members.log_in_by_name, members.log_out, members.end_sessions, members.as_self, members.new_password, members.Member.to_response, members.add_admin_from_env, members.disable, members.allowed_by_app
