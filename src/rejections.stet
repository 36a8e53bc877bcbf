// Why a line wasn't carried out. The client is told the case's name.

pub type Rejection =
  // A connection finds these by itself.
  | bad_command
  | already_attached
  | not_attached
  | wrong_key
  | not_operator
  // The exchange finds these.
  | no_such_city
  | name_taken
  | no_such_caller
  | busy
  | already_in_call
  | no_call
  | not_connected
  | bad_text
  | same_city
  | too_many_links
  | no_such_link

pub fn Rejection.line(self) -> Text { "error {@name}\n" }

// A client that sends a bad line may be speaking some other protocol.
pub fn Rejection.closes_connection(self) -> Bool { self is :bad_command | :wrong_key }
