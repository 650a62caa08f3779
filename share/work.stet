// What a home tells its neighbors about a day's work.

pub table Kind | title: Str {
  drilling     | "Drilling"
  sanding      | "Sanding"
  hammering    | "Hammering"
  sawing       | "Sawing"
  demolition   | "Demolition"
  other        | "Other work"
}

pub table Hours | title: Str {
  all_day       | "All day"
  morning       | "Morning"
  afternoon     | "Afternoon"
}

pub type Note = Text where it.char_count() <= 200, "Keep the note to 200 characters."

pub data Work { kind: Kind = :drilling, hours: Hours = :all_day, note: Note = "" }

// Such as "Morning · New shelves".
pub fn Work.details(self) -> Text {
  if @note.is_blank() { Text(@hours.title) } else { "{@hours.title} · {@note}" }
}

// Where another home is, as seen from one's own.
pub table Side | title: Str {
  own          | "at home"
  above        | "above"
  beside       | "next door"
  below        | "below"
}
