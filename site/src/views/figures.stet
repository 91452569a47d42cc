// How quantities are written.
import ../rules/plumbing { Flow }

// No digit is dropped, so the flows at a junction add up on the screen too.
pub fn liters(flow: Flow) -> Text { "{flow / 100}.{(flow % 100).zero_pad(2)}" }

expect liters(0) == "0.00" and liters(1205) == "12.05"
