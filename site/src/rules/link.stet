// A whole sketch as text that can follow the # of an address.
import codec
import json
import ./sketch { Sketch }

pub const prefix = "sketch="

pub fn write(sketch: Sketch) -> Text { "{prefix}{codec.base64_url(json.encode(sketch))}" }

// Returns none if the text is damaged, or describes curves or a policy that break the rules.
pub fn read(fragment: Str) -> Sketch? {
  bytes = try codec.from_base64(try fragment.strip_prefix(prefix))
  json.try_decode<Sketch>(try bytes.utf8())
}
