// What carriers and stations did to lots. A record names the lot, and never its wafers.
import json { Json }
import sql { Row }

pub type Kind = carrier | station
pub Kind is Json
pub Kind is Row

// A carrier and a station that share a name are still two things.
pub data Equipment is Json, Row { kind: Kind, name: Text }

pub data Handling is Row { lot: Text, at: Moment, equipment: Equipment }
