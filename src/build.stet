// The image that the server hands out.
import sha256
import ./messages { Firmware, ImageSize, Release, block_size }

pub type Build { pub readonly release: Release, bytes: List<u8> } where bytes.size == release.size

// Returns none if the image is empty or too large.
pub fn Build.of(firmware: Firmware, take bytes: List<u8>) -> Build? {
  size = try ImageSize.of(bytes.size)
  Build { release: Release { firmware, size, digest: sha256.sha256(bytes) }, bytes }
}
