// Why a command or a report was refused. The client gets "ERR" and the case's name.
pub type Refusal =
  | unknown_command  // The line isn't a command.
  | malformed        // A word is missing, left over, misspelled or out of range.
  | bad_token        // The token isn't an admin's.
  | unauthorized     // The command needs an AUTH first.
  | full             // It would exceed a quota.
