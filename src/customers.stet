// A boutique's customers, and when two boutiques share enough of them to compete.
import sha256
import unicode

// Whatever all boutiques know a customer by, such as an email address or a loyalty number.
pub type CustomerKey = Text
  where not unicode.trim(it).is_empty() and it.size <= 254, "must be 1 to 254 bytes"

pub type CustomerKeys = List<CustomerKey> where it.size <= 5000

// Only a hash of each key is kept, since the service never has to say who a customer is.
pub data Customers { fingerprints: Set<u64> }

// A list as it's uploaded. Some saved lists have a hash of each key in plain lower case, which for
// "Strauß" isn't that of its `name_key`. They can't be converted, so `spellings` has both hashes.
pub data Upload { customers: Customers, spellings: Set<u64> }

pub fn Upload.of(keys: [CustomerKey]) -> Upload {
  fingerprints = Set.of(keys.map(key => fingerprint(unicode.name_key(key))))
  lower_case = Set.of(keys.map(key => fingerprint(unicode.lower(unicode.trim(key)))))
  Upload { customers: Customers { fingerprints }, spellings: fingerprints.union(lower_case) }
}

fn fingerprint(key: Str) -> u64 { sha256.sha256(key).be64(0) else panic("a hash has 32 bytes") }

// Whether at least a fifth of the shorter list is on the other one too.
pub fn Upload.overlaps(self, saved: Customers) -> Bool {
  in_common = saved.fingerprints.count(customer => @spellings.has(customer))
  in_common > 0 and in_common * 5 >= min(@customers.fingerprints.size, saved.fingerprints.size)
}
