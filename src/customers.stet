// A boutique's customers, and when two boutiques share enough of them to compete.
import sha256
import unicode

// Whatever all boutiques know a customer by, such as an email address or a loyalty number.
pub type CustomerKey = Text
  where not unicode.trim(it).is_empty() and it.size <= 254, "must be 1 to 254 bytes"

pub type CustomerKeys = List<CustomerKey> where it.size <= 5000

// Only a hash of each key is kept, since the service never has to say who a customer is.
pub data Customers { fingerprints: Set<u64> }

pub fn Customers.of(keys: [CustomerKey]) -> Customers {
  Customers { fingerprints: Set.of(keys.map(key => fingerprint(key))) }
}

fn fingerprint(key: Str) -> u64 {
  sha256.sha256(unicode.lower(unicode.trim(key))).be64(0) else panic("a hash has 32 bytes")
}

// Whether at least a fifth of the shorter list is on the other one too.
pub fn Customers.overlap(self, other: Customers) -> Bool {
  in_common = other.fingerprints.count(customer => @fingerprints.has(customer))
  in_common > 0 and in_common * 5 >= min(@fingerprints.size, other.fingerprints.size)
}
