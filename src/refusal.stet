// Why a command or a report was refused. The client gets "ERR" and the case's name.
pub type Refusal =
  | unknown_command  // The line isn't a command.
  | malformed        // A word is missing, left over, misspelled or out of range.
  | bad_token        // The token isn't an admin's.
  | unauthorized     // The command needs an AUTH first.
  | unknown_service  // The service has no objective.
  | unknown_server   // The service has no such server.
  | too_long         // The report covers too much time.
  | future           // The report is about a time that hasn't come.
  | too_old          // The report is about a time before the rolling month.
  | conflict         // The repeat ends with its server's last report, but differs from it.
  | overlap          // Some of the report's time, but not all, has been reported on already.
  | past             // All of the maintenance is in the past.
  | full             // It would exceed a quota.
