// Every datagram ends with a tag, which shows that its sender knows the pair's secret.
import sha256
import ./pairs { Secret }

pub const tag_size = 16

pub type Key { hmac: sha256.Hmac }

pub fn Key.new(secret: Secret) -> Key { Key { hmac: sha256.Hmac.new(secret) } }

fn Key.digest(self, message: [u8]) -> [u8; 32] {
  var hmac = copy @hmac
  hmac.add(message)
  hmac.digest().to_send()
}

// Returns a key for one purpose. That mustn't begin as a message does, or a tag would give half of
// the key away.
pub fn Key.derive(self, purpose: [u8]) -> Key { Key { hmac: sha256.Hmac.new(@digest(purpose)) } }

// Returns the message with its tag after it.
pub fn Key.sign(self, take message: List<u8>) -> List<u8> {
  digest = @digest(message)
  message.extend(digest[..tag_size])
  message
}

pub fn Key.has_signed(self, datagram: [u8]) -> Bool {
  message = without_tag(datagram) else return false
  sha256.constant_time_eq(@digest(message)[..tag_size], datagram[message.size..])
}

// This doesn't check the tag, since the message says which key it needs.
pub fn without_tag(datagram: [u8]) -> [u8]? {
  if datagram.size < tag_size { none } else { datagram[..datagram.size - tag_size] }
}
