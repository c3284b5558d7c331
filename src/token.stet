// Page tokens: a ticket as text that's safe in a URL, signed so that only its own store accepts it.
import bytes
import codec
import sha256
import ./browsing { BadToken, Ticket }

pub type Secret = List<u8> where it.size == 32

const signature_size = 12

// Whether this is the text of these bytes, after the first 96 bits of their HMAC.
spec fn is_signed(token: [u8], body: [u8], secret: Secret) -> Bool {
  token == codec.base64_encoded(sha256.hmac_of(secret, body)[..12] + body, codec.base64_url_safe)
}

fn signature(secret: Secret, body: [u8]) -> List<u8> {
  mac = sha256.hmac(secret, body).to_send()
  copy mac[..signature_size]
}

pub fn write(ticket: Ticket, secret: Secret) -> Text {
  claim read(result, secret) == ticket

  body = bytes.encode(ticket)
  codec.base64_url(signature(secret, body) + body)
}

pub fn read(token: Str, secret: Secret) -> Ticket {
  // A ticket only comes from bytes that were all signed with this secret.
  claim if succeeds {
    any body: List<u8> {
      is_signed(token, body, secret) and bytes.try_decode<Ticket>(body) == result
    }
  }

  signed = codec.from_base64_exact(token, codec.base64_url_safe) else fail BadToken.invalid
  given = signed.slice(0, signature_size) else fail BadToken.invalid
  body = signed[signature_size..]
  if not sha256.constant_time_eq(given, signature(secret, body)) { fail BadToken.invalid }
  bytes.try_decode<Ticket>(body) else fail BadToken.invalid
}
