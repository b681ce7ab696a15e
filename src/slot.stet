// What one slot holds, and how it's laid out in its file:
//
//   4 bytes   "SLOT"
//   4 bytes   the CRC-32C of the rest, big-endian
//   the rest  the Profile, in the library's binary format
//
// The checksum covers the generation and the state as well as the settings, so a torn write can't
// pair one profile's confirmation with another's settings.
import bytes { Bytes }
import crc
import io
import ./generations { Generation }

const magic = "SLOT"
const header_size = 8
const piece_size = 65_536

pub type BootLimit = Int where it >= 1, "has to be at least 1"

// A trial whose boots are all used is still running its last one, and can be confirmed.
pub data Trial { boots_used: Int, boots_allowed: BootLimit } where 0 <= boots_used <= boots_allowed

pub type Reason = Text where 1 <= it.size <= 200 and not it.has_controls()

pub type State =
  | trial(Trial)
  | confirmed
  | expired                    // Its boots ran out, and the device has been started without it.
  | rejected(reason: Reason?)  // It was called off, or withdrawn after it had been confirmed.

// The settings are shared and never copied, since a boot mustn't need more memory than staging did.
pub data Profile { generation: Generation, state: State, settings: Frozen<List<u8>> }

pub Profile is Bytes { is_saved = true }

// A damaged slot is known to hold nothing of use. An unreadable one may be fine.
pub type Slot = empty | damaged | unreadable(reason: Text) | holds(Profile)

// This tells one write of a slot from the next, without keeping its settings in memory. After an
// erasure, an earlier revision may come again.
pub fn Slot.revision(self) -> (Generation, State)? {
  :holds(profile) = self else return none
  (profile.generation, profile.state)
}

pub fn encode(profile: Profile) -> List<u8> {
  body = bytes.encode(profile)
  concat([magic, crc.crc32c(0, body).be_bytes(), body])
}

pub fn decode(contents: [u8]) -> Slot {
  claim result is not :empty
  claim (result is :damaged) == not is_whole(contents)

  if contents.size <= header_size or not contents.starts_with(magic) { return :damaged }
  body = contents[header_size..]
  if contents.be32(magic.size) != crc.crc32c(0, body) { return :damaged }

  // The write was whole, so this may be the work of a later version.
  profile = bytes.try_decode<Profile>(body) else return :unreadable("its format is unknown")
  :holds(profile)
}

// This tests a file as `decode` does, but a piece at a time, so it needn't fit in memory.
pub fn is_whole_file(path: Path) -> Bool {
  claim never uses files except [files.read]
  claim every contents: List<u8> {
    if succeeds and io.holds(path.display(), contents) { result == is_whole(contents) }
  }

  file = io.open(path)
  header = file.read_exact(0, header_size) else return false
  if not header.starts_with(magic) { return false }

  var piece = List.filled(piece_size, u8(0)), at = header_size, checksum: u32 = 0
  loop {
    invariant piece.size == piece_size and at >= header_size
    invariant every contents: List<u8> {
      if io.holds(path.display(), contents) {
        at <= contents.size
          and header == contents[..header_size]
          and checksum == crc.crc32c_of(0, contents[header_size..at])
      }
    }

    count = file.read_at(at, edit piece)
    if count == 0 {
      return at > header_size and header.be32(magic.size) == checksum
    }

    checksum = crc.crc32c(checksum, piece[..count])
    at += count
  }
}

// A slot that was written whole reads back as the same profile.
pub proof fn reads_back(profile: Profile) {
  claim decode(encode(profile)) is :holds(found) and found == profile
}

// The file has a header and a body, and the checksum in the one matches all of the other.
pub spec fn is_whole(contents: [u8]) -> Bool {
  contents.size > 8
    and contents[..4] == "SLOT".bytes
    and contents.be32(4) == crc.crc32c(0, contents[8..])
}
