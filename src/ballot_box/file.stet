// The bytes that a box is saved as.
part of ballot_box

BallotBox is Bytes { is_saved = true }

const checksum_size = 32

// The checksum comes first. Without it, one flipped bit could turn a ballot into another valid one.
pub fn BallotBox.to_file(self) -> List<u8> {
  body = bytes.encode(self)
  concat([sha256.sha256(body), body])
}

// Returns none if the file is damaged, or breaks one of the box's claims.
pub fn BallotBox.from_file(contents: [u8]) -> BallotBox? {
  body = try contents.slice(checksum_size, contents.size)
  if not contents.starts_with(sha256.sha256(body)) { return none }
  bytes.try_decode<BallotBox>(body)
}
