// Why a request was rejected. The client gets "ERR" and the case's name, which README.md explains.
pub type Rejection =
  | unknown  // There's no such command.
  | args     // It has the wrong number of arguments.
  | bad      // An argument is malformed or out of range.
  | denied   // The client's role may not do that.
  | missing  // There's no such customer, event or statement, or the month is before the first.
  | early    // The month hasn't begun, or can't be closed because it hasn't ended.
  | order    // An earlier month has to be closed first.
  | closing  // There are no drafts until the close that has begun is finished.
  | active   // The customer can't be retired, since they have something running or left to bill.
