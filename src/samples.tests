// What the tests of several modules share.
import ./plan { Plan }
import ./scene_file
import ./square { Square }

pub fn at(name: Str) -> Square { Square.from_name(name) else panic("that isn't a square") }

pub fn planned(text: Str) -> Plan { Plan.of(scene_file.read(text)) }
