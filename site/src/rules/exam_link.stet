// A whole exam as text that can follow the # of an address.
import codec
import crc
import json
import ./exam { Exam }

pub const prefix = "exam="

// One wrong letter could leave a good exam with other marks or corners, so it has a checksum.
pub fn write(exam: Exam) -> Text { sealed(codec.base64_url(json.encode(exam))) }

fn sealed(encoded: Str) -> Text { "{prefix}{encoded}.{crc.crc32(0, encoded).hex(8)}" }

// Returns none if the text is damaged, or describes an exam that breaks the rules.
pub fn read(fragment: Str) -> Exam? {
  encoded = (try fragment.strip_prefix(prefix)).cut('.').0
  if sealed(encoded) != fragment { return none }
  json.try_decode<Exam>(try (try codec.from_base64(encoded)).utf8())
}
