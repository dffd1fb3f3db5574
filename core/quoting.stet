// Puts the names and codes in a failure's message in double quotes, so that a stray space shows.

pub fn quoted(text: Str) -> Text { "\"{text}\"" }

pub fn quoted_list(codes: [Text]) -> Text { codes.map(code => quoted(code)).join(", ") }
