// The cake's number is in the address, so that a friend can be sent the same one.
import router

const last_cake = 999_999

pub live cake_number = read_cake_number(router.query("cake") else "")
pub live next_cake_number = @cake_number % last_cake + 1

fn read_cake_number(text: Str) -> Int {
  if text.to_int() is some(number) and 1 <= number <= last_cake { number } else { 1 }
}
