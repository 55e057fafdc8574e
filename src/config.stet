// The operator's file, which describes the release and the grove.
import codec
import json { Json }
import settings
import sha256
import ./allowance { Allowance, Allowances, office }
import ./build { Build }
import ./messages { ControllerId, Firmware, Release, max_image_size }
import ./state { Rollout }

// `sha256` may be any JSON, so that whatever is wrong with it, the message gives its whole name.
data ReleaseFile { image: Path, version: u32, oldest_relayed: u32, sha256: json.Tree? }
  where oldest_relayed <= version, "oldest_relayed can't be above version"

data ControllerEntry { id: ControllerId, allowance: Allowance?, keep: Bool = false }

data ConfigFile is Json {
  release: ReleaseFile,
  office_allowance: Allowance,
  allowance: Allowance,
  controllers: List<ControllerEntry>,
  retired: List<ControllerId> = [],
}

pub data Config { build: Build, allowances: Allowances, rollout: Rollout }

pub fn read_config(path: Path) -> Config {
  // The release is the image that's handed out, and has any SHA-256 that the operator gave.
  claim if succeeds {
    result.rollout.release == result.build.release
      and last settings.read_json<ConfigFile> returned given
      and is_as_given(result.build.release, given.release)
  }

  file = settings.read_json<ConfigFile>(path)
  var allowances = Allowances { usual: file.allowance }, listed = Set<ControllerId>()
  allowances.exceptions[office] = file.office_allowance
  for entry in file.controllers {
    if not listed.add(entry.id) { fail settings.invalid("controllers", "has {entry.id} twice") }
    if entry.allowance is some(own) { allowances.exceptions[entry.id] = own }
  }

  if file.retired.first_where(id => listed.has(id)) is some(id) {
    fail settings.invalid("retired", "has {id}, which is also in controllers")
  }

  offered = read_build(file.release)
  rollout = Rollout {
    release: offered.release,
    listed: listed.keys(),
    retired: file.retired,
    marked: Set.of(file.controllers.filter(entry => entry.keep).map(entry => entry.id)),
  }

  Config { build: offered, allowances, rollout }
}

fn read_build(release: ReleaseFile) -> Build {
  ReleaseFile { image, version, oldest_relayed, sha256: expected } = release
  bytes = settings.read_file(image, max_image_size) catch e {
    fail settings.invalid("release.image", "can't be read: {e}")
  }

  if expected is some(value) { check_sha256(value, bytes) }
  Build.of(Firmware { version, oldest_relayed }, bytes)
    else fail settings.invalid("release.image", "is empty")
}

// The server can't tell by itself that a file is only partly copied.
fn check_sha256(value: json.Tree, image: [u8]) {
  given = digest_in(value) else fail settings.invalid("release.sha256", "must be 64 hex digits")
  found = sha256.sha256(image)
  if given != found {
    fail settings.invalid("release.sha256", "doesn't match the image's, {codec.hex(found)}")
  }
}

fn digest_in(value: json.Tree) -> List<u8>? {
  if value is :text(digits) and digits.size == 64 { codec.from_hex(digits) } else { none }
}

spec fn is_as_given(release: Release, given: ReleaseFile) -> Bool {
  if given.sha256 is some(value) {
    value is :text(digits) and codec.from_hex(digits) is some(digest) and digest == release.digest
  }
}
