// The COSEM objects that are read from a meter, and what their values mean (IEC 62056-6-2).
must only panic explicitly

import /share/axdr
import ./fault { decode_all, Fault }
import ./get { Attribute }
import ./readings { MeterName }

pub const device_name = Attribute { class: 1, name: [0, 0, 42, 0, 0, 255], index: 2 }

pub fn decode_name(value: [u8]) -> MeterName fails Fault {
  decode_all("logical device name", value, input => {
    readings.meter_name(axdr.octets(edit input)) else fail axdr.Mismatch {}
  })
}
