// Keeps the ledger in the state folder. The file begins with a checksum, since one flipped bit in
// a date could make live data look old.
import bytes
import error
import io
import sha256
import ./ledger { Ledger }

const checksum_bytes = 32

// Keeps other runs from changing the state folder until the result is dropped.
pub fn lock(state: Path) -> io.Lock {
  io.lock("{state}/lock", 0s) catch e {
    if e.reason is :busy { fail error.other("another run is using the state folder") }
    if e.reason is :missing {
      fail error.other("there's no state folder, so run init first")
    }

    fail e
  }
}

pub fn has_ledger(state: Path) -> Bool { io.exists("{state}/ledger") }

pub fn load(state: Path) -> Ledger {
  saved = io.read("{state}/ledger") catch io.Error { reason: :missing, .. } {
    fail error.other("the state folder has no ledger, so run init first")
  }

  decode(saved) else fail error.other("the ledger is damaged, or is from a newer version")
}

pub fn save(state: Path, ledger: Ledger) {
  body = bytes.encode(ledger)
  io.save_with("{state}/ledger", add => {
    add(sha256.sha256(body))
    add(body)
  })
}

fn decode(saved: [u8]) -> Ledger? {
  body = try saved.slice(checksum_bytes, saved.size)
  if saved.starts_with(sha256.sha256(body)) { bytes.try_decode<Ledger>(body) } else { none }
}
