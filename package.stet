stet 55 sha384:26ddffcae810c9e652173bd82c143449b901fbec22662ef3d37be99e9c436ea6b13803723d2f2c6d0cbd96cded67af8a

// All that this program may access. If its code needs more, stet check says what to add.
limits src/main.stet
  may listen on ($HOST or 127.0.0.1):($PORT or 8080)
  may read $BACKUP_SENT
  // `including` lets an operator link a subfolder to another disk, which they name in MORE_DATA.
  may edit ($DATA or data) including $MORE_DATA
  nobody may use saved_state.Tx.skip_proof
  // Accounts change only in the ways that the claims in main.stet cover, or by their own holder.
  nobody may use server/members except members.add_account, members.set_role, members.set_password, members.disable, members.enable, members.as_staff, members.add_admin_from_env, members.hash_password, members.new_password, members.login_in, members.log_in, members.log_out, members.identify_caller, members.Members.get, members.Members.list
  nobody may use server/password_reset, server/social_login, server/api_keys
