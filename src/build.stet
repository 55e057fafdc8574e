// The image that the server hands out.
import sha256
import ./messages { Block, ControllerId, Firmware, Image, ImageSize, Release, block_size }

pub type Build { pub readonly release: Release, bytes: List<u8> } where bytes.size == release.size

// Returns none if the image is empty or too large.
pub fn Build.of(firmware: Firmware, take bytes: List<u8>) -> Build? {
  size = try ImageSize.of(bytes.size)
  Build { release: Release { firmware, size, digest: sha256.sha256(bytes) }, bytes }
}

// Returns the blocks of this build that a controller is asking for, in the order that it asked.
pub fn Build.wanted_by(self, image: Image) -> List<u16> {
  // Each is there once, however often it was listed, and no other block is.
  claim every number: u16 {
    result.count_of(number) == if asks_for(image, @release, number) { 1 } else { 0 }
  }

  :partial(download) = image else return []
  if download.digest != @release.digest { return [] }
  var wanted = List<u16>()
  for number in download.wanted {
    if number < @release.block_count() { wanted.push_unique(number) }
  }

  wanted
}

spec fn asks_for(image: Image, release: Release, number: u16) -> Bool {
  image is :partial(download)
    and download.digest == release.digest
    and download.wanted.has(number)
    and Int(number) * 512 < release.size
}

pub fn Build.block_for(self, id: ControllerId, number: u16) -> Block {
  require number < @release.block_count()
  claim result.id == id and result.number == number and result.version == @release.firmware.version
  claim result.bytes == @bytes[Int(number) * 512..min((Int(number) + 1) * 512, @bytes.size)]

  bytes = @bytes[Int(number) * block_size..].first_items(block_size)
  Block { id, version: @release.firmware.version, number, bytes }
}
