// Words goods, descriptions and times, for reports and refusals to share.
import time
import ./terms { GarmentId }

pub fn goods_text(garments: [GarmentId]) -> Text {
  garments.map(garment => Text(garment)).join(" + ")
}

pub fn description_text(size: Str, condition: Str) -> Text {
  "({words_text(size)}, {words_text(condition)})"
}

const punctuation = ascii_set(`(),"`)

// A size or a condition, which is quoted if a reader could otherwise mistake where it ends.
pub fn words_text(words: Str) -> Text {
  if words.find_in(punctuation) is none { return words }
  escaped = words.replace(`\`, `\\`).replace(`"`, `\"`)
  "\"{escaped}\""
}

// RFC 3339 in UTC, with a fraction of a second only if there is one.
pub fn time_text(moment: Moment) -> Text { time.Timestamp.of(moment).text() }
