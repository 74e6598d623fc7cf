// What's known of one certificate.
import smtp

// A subject or an issuer. Names go into mail as they are, so they can't hold a line break.
pub type Name = Text
  where is_name(it), "must be 1 to 512 bytes, with no control characters or spaces at its ends"

fn is_name(text: Str) -> Bool {
  1 <= text.size <= 512 and text.trim() == text and not text.chars.any(c => c.is_unsafe_to_print())
}

pub type Address = Text where smtp.Address.parse(it) is not none, "must be an email address"

// A certificate is stored under its subject. A root is its own issuer.
pub data Certificate { issuer: Name, expires_at: Moment, owner: Address }
