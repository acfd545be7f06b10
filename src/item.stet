// One line of an award.
import json { Json }
import ./journey { CrossingNumber, Part }
import ./money { Amount }

// The kinds of compensation.
pub type Kind = canceled | cabin | vehicle | delay

pub data FarePart { crossing: CrossingNumber, part: Part }

pub data Item is Json { kind: Kind, about: FarePart, amount: Amount }
