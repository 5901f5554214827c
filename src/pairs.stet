// The pairs that the operator has set up. A pair's two sides share its name and its secret.

pub const max_name_size = 32
const min_secret_size = 16

pub type Name = Text where 1 <= it.size <= max_name_size and it.bytes.all(byte => is_in_name(byte))
pub type Secret = List<u8> where it.size >= min_secret_size
pub data Pair { name: Name, secret: Secret }
pub type Side = device | partner

pub table Mistake | message: Literal {
  no_secret       | "write each pair as NAME:SECRET"
  bad_name        | "a name has 1 to 32 letters, digits, dashes or underscores"
  short_secret    | "a secret needs at least 16 bytes"
  repeated_name   | "two pairs have the same name"
  repeated_secret | "two pairs have the same secret"
}

fn is_in_name(byte: u8) -> Bool { byte.is_letter() or byte.is_digit() or byte is '-' | '_' }

// Reads NAME:SECRET.
pub fn parse(text: Str) -> Pair fails Mistake {
  (name, rest) = text.trim().cut(':')
  secret = rest else fail :no_secret
  Pair {
    name: Name.of(name) else fail :bad_name,
    secret: Secret.of(copy secret.bytes) else fail :short_secret,
  }
}

// Reads pairs with commas between them.
pub fn parse_list(text: Str) -> List<Pair> fails Mistake {
  var pairs = List<Pair>(), names = Set<Text>(), secrets = Set<List<u8>>()
  for entry in text.split(',') {
    pair = parse(entry)
    if not names.add(pair.name) { fail :repeated_name }
    if not secrets.add(pair.secret) { fail :repeated_secret }
    pairs.push(pair)
  }

  pairs
}
