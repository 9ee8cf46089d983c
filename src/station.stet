// Everything that's saved between commands.
import json { Json }
import ./register { Register }
import ./roster { Roster }

pub data Station { roster: Roster, register: Register = Register.new() }
pub Station is Json { is_saved = true }
