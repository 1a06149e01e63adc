// Save files, for tests. The format is written out here, apart from saving.stet, so that a test
// notices if that changes it.
import bytes
import crc
import ../shop { Shop }

// Earlier builds wrote these, and saving.tests lists what's in them. Players have such files, so
// never write them again. When the format changes, add another.
//
// The first two are from commit 9c79f31, before there were commissions. Between them they have
// every other kind of activity, job, spare, part and news.
pub const young: [u8] = embed "../old_saves/young.save"
pub const clockmaker: [u8] = embed "../old_saves/clockmaker.save"

// This is from commit fcac4a7. It has a delivered clock, a lapse and an open commission.
pub const with_commissions: [u8] = embed "../old_saves/commissions.save"

// A file that holds these bytes, whether or not they're a shop's.
pub fn with_checksum(body: [u8]) -> List<u8> { concat([crc.crc32(0, body).be_bytes(), body]) }

pub fn shop_in(file: [u8]) -> Shop {
  bytes.try_decode<Shop>(file[4..]) else panic("it can't be read")
}
