// Looks inside a signed datagram, as anyone on the network could.
import ./signing
import ./stream { Packet }
import ./wire { Frame, Message }

pub fn message_in(datagram: [u8]) -> Message? { wire.decode(try signing.without_tag(datagram)) }

pub fn frame_in(datagram: [u8]) -> Frame? {
  :frame(frame) = try message_in(datagram) else return none
  frame
}

pub fn packet_in(datagram: [u8]) -> Packet? {
  :item(:packet(packet)) = (try frame_in(datagram)).body else return none
  packet
}

// Whether it's a packet, a gap or a parity.
pub fn is_data(datagram: [u8]) -> Bool { frame_in(datagram)?.body is some(:item(_) | :parity(_)) }

pub fn is_report(datagram: [u8]) -> Bool { frame_in(datagram)?.body is some(:report(_)) }
