// How quantities are written.
import ../rules/bather { Temperature }
import ../rules/plumbing { Flow }

// No digit is dropped, so the flows at a junction add up on the screen too.
pub fn liters(flow: Flow) -> Text { "{flow / 100}.{(flow % 100).zero_pad(2)}" }

pub fn celsius(temperature: Temperature) -> Text { "{temperature / 10}.{temperature % 10} °C" }

expect liters(0) == "0.00" and liters(1205) == "12.05"
