// What earlier releases saved, for the page tests to open.

// A job at Kestrel Foods, from before a day had a table or extra miles.
pub const old_day = `{"stops":[{"id":1,"place":"foods","reason":"job","attendance":"occasional"}]}`

// It has that day on this date, and no table of her own.
pub fn old_logbook(date: Str) -> Text {
  "\{\"days\":\{\"{date}\":{old_day}\},\"brought_forward\":[]\}"
}
