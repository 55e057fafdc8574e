// The image that the server hands out.
import sha256
import ./messages { Block, ControllerId, Firmware, Image, ImageSize, Release, block_size }

pub type Build { pub readonly release: Release, bytes: List<u8> } where bytes.size == release.size

// Returns none if the image is empty or too large.
pub fn Build.of(firmware: Firmware, take bytes: List<u8>) -> Build? {
  size = try ImageSize.of(bytes.size)
  Build { release: Release { firmware, size, digest: sha256.sha256(bytes) }, bytes }
}

// Returns the blocks of this build that a controller is asking for.
pub fn Build.wanted_by(self, image: Image) -> List<u16> {
  claim every number in result { number < @release.block_count() }

  :partial(download) = image else return []
  if download.digest != @release.digest { return [] }
  download.wanted.filter(number => number < @release.block_count())
}

pub fn Build.block_for(self, id: ControllerId, number: u16) -> Block {
  require number < @release.block_count()

  bytes = @bytes[Int(number) * block_size..].first_items(block_size)
  Block { id, version: @release.firmware.version, number, bytes }
}
