// What the server refuses to start with, and how it stops.
import codec
import sha256
import server/scenarios { checkpoint, run_command, send_sigterm, start }
import ../main
import ./fixtures { Config, check_in, key, listing, serve_command, with_server, write_config }

with scenarios

// It's 5,120 of the letter x, whose SHA-256 was worked out elsewhere.
const known_image: List<u8> = List.filled(5120, u8('x'))
const known_sha256 = "4d64e2c45bd1ec955bf3295362d1614af3d7ce6d99e8cfd41d13a9d45efe1109"

// A file that a Config couldn't make. Each argument is the JSON of the key of that name.
fn config_text(
  image: Str = `"image.bin"`,
  version: Str = "2",
  sha256: Str? = none,
  controllers: Str = "[]",
  retired: Str = "[]",
) -> Text {
  digest = if sha256 is some(value) { "\"sha256\": {value}," } else { "" }
  """
    \{
      "release": \{"image": {image}, {digest} "version": {version}, "oldest_relayed": 2\},
      "office_allowance": 100,
      "allowance": 100,
      "controllers": {controllers},
      "retired": {retired}
    \}
    """
}

fn expect_refused(text: Str, complaint: Str) {
  files: [(Str, [u8])] = [("grove.json", text), ("image.bin", known_image), ("empty.bin", [])]
  scenarios.run(main.main, autostart: false, settings: ["GROVE_KEY={key}"], files: files, () => {
    ended = run_command(serve_command)
    expect ended.exit_code == 2 and ended.stderr.contains(complaint)
  })
}

test "the server won't start with a bad config" {
  (text, complaint) = each(
    (config_text(version: "1"), "oldest_relayed"),
    (config_text(image: `"empty.bin"`), "is empty"),
    (config_text(image: `"missing.bin"`), "missing.bin"),
    (config_text(controllers: `[{"id": 1, "colour": 1}]`), "isn't allowed here"),
    (config_text(controllers: `[{"id": 1, "allowance": 0}]`), "allowance"),
    (config_text(controllers: `[{"id": 1, "keep": "yes"}]`), "keep"),
    (config_text(controllers: `[{"id": 1, "keep": 1}]`), "keep"),
    (config_text(controllers: `[{"id": 1, "keep": null}]`), "keep"),
    (config_text(controllers: `[{"id": 1}, {"id": 1}]`), "twice"),
    (config_text(controllers: `[{"id": 1}]`, retired: "[1]"), "also in controllers"),
  )

  expect_refused(text, complaint)
}

test "the server won't start with an image of over 16 MiB" {
  with_server(Config {}, () => {
    send_sigterm()
    write_config(Config { image: List.filled((16 << 20) + 1, u8('x')) })
    ended = run_command(serve_command)
    expect ended.exit_code == 2 and ended.stderr.contains("release.image")
  })
}

test "the server won't start with a short key, or with none" {
  scenarios.run(main.main, autostart: false, () => {
    ended = run_command(each("GROVE_KEY=olive {serve_command}", copy serve_command))
    expect ended.exit_code == 2 and ended.stderr.contains("GROVE_KEY")
  })
}

test "a second server won't start on the same data, and the first goes on" {
  config = Config { controllers: listing([1]) }
  with_server(config, () => {
    expect check_in(1, 1) == config.offer()
    expect run_command("serve --listen 127.0.0.1:8091 --config grove.json").exit_code == 3
    expect check_in(1, 2, config.ready()) == config.approval()
  })
}

test "SIGTERM stops the server cleanly" {
  with_server(Config {}, () => {
    since = checkpoint()
    send_sigterm()
    expect since.exit_codes() == [0]
  })
}

// ## The image's SHA-256

test "the server offers an image that has the config's SHA-256, in either case" {
  config = Config {
    image: known_image,
    sha256: each(copy known_sha256, known_sha256.upper_ascii()),
    controllers: listing([1, 2, 3], marked: [3]),
  }

  with_server(config, () => { expect check_in(1, 1) == config.offer() })
}

test "the server won't start with part of the image, or a changed one, and leaves its data alone" {
  found: List<u8> = each(known_image[..1000], concat([known_image[1..], "y"]), [])
  with_server(Config {}, () => {
    expect check_in(1, 1) is not none
    send_sigterm()
    write_config(Config { image: found, sha256: known_sha256, retired: [1] })
    ended = run_command(serve_command)
    expect ended.exit_code == 2 and ended.stderr.contains("release.sha256")
    expect ended.stderr.contains(codec.hex(sha256.sha256(found)))

    // Controller 1 wasn't retired.
    write_config(Config { image: known_image })
    start([])
    expect check_in(1, 0) == :outdated(1)
  })
}

test "the server won't start with a SHA-256 that isn't 64 hex digits" {
  value: Text = each(
    "\"{known_sha256[..63]}\"",
    "\"{known_sha256[..62]}\"",
    "\"{known_sha256}00\"",
    "\"g{known_sha256[1..]}\"",
    "\"{known_sha256} \"",
    "\"\"",
    "5",
    "null",
    "false",
    "[]",
  )

  expect_refused(config_text(sha256: value), "release.sha256")
}
