// A ticket is the coordinator's numbered request to one server.

pub type Kind = restart | probe
pub type Number = Int where it >= 1

pub data Ticket { kind: Kind, number: Number }
