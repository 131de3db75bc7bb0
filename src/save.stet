// The saved game: the whole App, down to the dice of a match in progress, and then a checksum.
import bytes
import crc
import io
import ./app { App }

const checksum_size = 4

pub type Damaged {}

fn checksum(body: [u8]) -> [u8; checksum_size] { crc.crc32(0, body).le_bytes() }

pub fn encode(app: App) -> List<u8> {
  var contents = bytes.encode(app)
  contents.extend(checksum(contents))
  contents
}

pub fn decode(contents: [u8]) -> App? {
  if contents.size < checksum_size { return none }
  body = contents[..contents.size - checksum_size]
  if contents[body.size..] != checksum(body)[..] { return none }
  bytes.try_decode<App>(body)
}

pub proof fn nothing_is_lost(app: App) {
  claim decode(encode(app)) is some(loaded) and identical(loaded, app)
}

// Returns none only if nothing has been saved.
pub fn load(path: Path) -> App? {
  claim never uses files except [files.read]
  claim if succeeds {
    if result is some(app) {
      any io.read(from, _) returned contents {
        from == path and identical(decode(contents), some(app))
      }
    } else {
      io.read failed io.Error { reason: :missing, .. }
    }
  }

  contents = io.read(path) catch io.Error { reason: :missing, .. } { return none }
  decode(contents) else fail Damaged {}
}

// Saves the game, unless it's the same as `last_saved`, which is what the file holds, or is empty
// if that isn't known.
pub fn store(path: Path, app: App, edit last_saved: List<u8>) {
  // It writes only this game, only to this file, and only by replacing the file as a whole.
  claim never uses files except [io.save]
  claim before io.save(to, written, is_durable) {
    to == path and written == encode(app) and is_durable
  }

  claim if succeeds {
    last_saved == encode(app) and (old last_saved == last_saved or io.save returned _)
  }

  claim if fails { last_saved.is_empty() }

  contents = encode(app)
  if contents == last_saved { return }

  // A save that fails may still have replaced the file.
  last_saved.clear()
  io.save(path, contents)
  last_saved = contents
}
