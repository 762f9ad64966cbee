// Why an event was refused. A case's name is the word that follows `refused`.
pub type Refusal =
  | down
  | up
  | unknown
  | exists
  | pending
  | busy
  | quorum
  | cut
  | whole
  | idle
  | rolling
  | paused
