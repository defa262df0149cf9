// Why a line didn't get an OK. The client gets "ERR", the case's name and any number in it.
pub type Rejection =
  | login       // The client hasn't signed in, or its token is no good.
  | busy        // The client has to wait, and try again.
  | long        // The line has over 2,048 bytes.
  | down        // The change couldn't be confirmed as saved, so it may or may not have happened.
  | denied      // The command is for another role.
  | unknown     // There's no such command.
  | args        // It has the wrong number of arguments.
  | bad         // An argument is malformed or out of range.
  | no_place    // The map has no such place.
  | no_path     // The map has no such path.
  | no_grave    // The map has no such grave.
  | no_account  // Nobody is enrolled under that name.
  | no_request  // The family has no such request.
  | answered    // The request has been answered, so it can't be canceled.
  | no_gate     // The map has no such gate.
  | no_walk     // The visitor isn't on a walk.
  | no_stop     // The grave isn't a stop on the visitor's walk.
  | confirmed   // The stop has been confirmed already.
  | moved       // The grave isn't at the place where the directions stop for it.
  | no_miss     // The visitor has no miss on record for that stop.
  | nothing     // No grave that the visitor may be sent to is within their reach.
  | walking     // The visitor's current walk has unfinished stops.
  | on_walk     // The grave is an unfinished stop on a walk.
  | with_staff  // Two visitors couldn't find the grave, and staff have yet to deal with it.
  | blocked     // The map, or a report of the visitor's, no longer allows the walk's route.
  | no_way      // The visitor can't get to any gate from where they stand.
  | late(Int)   // Going straight to the gate takes this many seconds, which is too long.
  | exists      // Somebody is already enrolled under that name.
  | full        // A quota has been reached.

pub fn Rejection.reply(self) -> Text {
  if self is :late(seconds) { "ERR late {seconds}" } else { "ERR {@name}" }
}
