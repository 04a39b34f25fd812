stet 56 sha384:658c0ceddce032c2ec93ad0d6c2df790ca35b82e3f3ce2910de0543e517042ed50e513aa28f6096ac7d51be6bb79e9c1

// All that this program may access. If its code needs more, stet check says what to add.
limits src/main.stet
  may listen on ($HOST or 127.0.0.1):($PORT or 8080)
  may connect to $SMTP
  may read $BACKUP_SENT
  // `including` lets an operator link a subfolder to another disk, which they name in MORE_DATA.
  may edit ($DATA or data) including $MORE_DATA
  // A mutation that called this would be let off the proofs in src/rules.stet.
  nobody may use saved_state.Tx.skip_proof
  // These give people's email addresses, which are only for admins.
  only src/people may use members.Members.list
  only src/account, src/reset, src/routes may use members.Members.get  // to sign people in and out
  nobody may use members.Members.by_name
  nobody may use members.Members.any_by_name

// The sites that the page may load from or send to. It checks each address against this as it runs (stet doc NEEDS, Pages).
limits site
  may connect to self
  // A device's clock may be wrong, so no form may read it. These only say how long ago a thing was.
  only site/src/port_time, site/src/in_touch may use Clock.now
  // Unless told otherwise, these go by the device's time zone, which may not be the port's.
  only site/src/port_time may use locale.date_time
  nobody may use locale.moment_date, locale.moment_time, locale.local_date
  nobody may use locale.moment_at, locale.utc_offset, locale.zone_name

ui site/
shared share/  // Both the server and the page may import these files, so anyone can read them.
