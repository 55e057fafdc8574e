// The operator's file, which describes the release and the grove.
import json { Json }
import settings
import ./build { Build }
import ./messages { Firmware, max_image_size }

data ReleaseFile { image: Path, version: u32, oldest_relayed: u32 }
  where oldest_relayed <= version, "oldest_relayed can't be above version"

data ConfigFile is Json { release: ReleaseFile }

pub data Config { build: Build }

pub fn read_config(path: Path) -> Config {
  file = settings.read_json<ConfigFile>(path)
  ReleaseFile { image, version, oldest_relayed } = file.release
  bytes = settings.read_file(image, max_image_size) catch e {
    fail settings.invalid("release.image", "can't be read: {e}")
  }

  build = Build.of(Firmware { version, oldest_relayed }, bytes)
    else fail settings.invalid("release.image", "is empty")
  Config { build }
}
