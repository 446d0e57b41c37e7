// How the page writes numbers and names.

// Writes 125 seconds as "2:05".
pub fn clock(seconds: Int) -> Text { "{seconds / 60}:{(seconds % 60).zero_pad(2)}" }

expect clock(125) == "2:05" and clock(0) == "0:00"
