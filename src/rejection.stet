// Why a command was rejected. The client gets "ERR" and the case's name.
pub type Rejection =
  | unknown   // There's no such command.
  | args      // It has the wrong number of arguments.
  | bad       // An argument is malformed or out of range.
  | no_place  // The map has no such place.
  | no_path   // The map has no such path.
  | no_grave  // The map has no such grave.
  | full      // A quota has been reached.
