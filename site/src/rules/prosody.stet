// The list of meters and the allowances that are in force. A line is only ever judged by these.
import ./allowance { Allowance }
import ./pattern { Place, is_pattern }
import ./scan { scan }
import ./scansion { can_scan }
import ./sound { Sound }

pub type Meter { pub readonly key name: Text, pub readonly places: List<Place> }
  // So every meter can be saved, and read back.
  claim is_pattern(@places)

pub fn Meter.new(name: Str, places: [Place]) -> Meter {
  proved require is_pattern(places)
  claim result.name == name and result.places == places

  Meter { name, places }
}

pub data Prosody { meters: List<Meter>, allowed: List<Allowance> }

pub fn fits(sounds: [Sound], meter: Meter, allowed: [Allowance]) -> Bool {
  claim result == can_scan(sounds, meter.places, allowed, 0)

  scan(sounds, meter.places, allowed) is not none
}

// The listed meters that some way of saying the line fills, in the list's order.
pub fn Prosody.fitting(self, sounds: [Sound]) -> List<Meter> {
  claim every meter: Meter {
    result.has(meter) == (@meters.has(meter) and can_scan(sounds, meter.places, @allowed, 0))
  }

  @meters.filter(meter => fits(sounds, meter, @allowed))
}
